// What a patch can be doing, and the friction law that an answer has to obey.

// One pascal. A stress that's this close to a strength counts as equal to it.
pub const tolerance_mpa = 1e-6

// The slip is in meters. A stuck patch has nowhere to keep one.
pub type State = imposed(F64) | stuck | sliding(F64)

pub fn State.slip_m(self) -> F64 {
  claim if self is :stuck { identical(result, 0.0) }
  claim if self is :imposed(slip_m) | :sliding(slip_m) { identical(result, slip_m) }

  match self {
    :imposed(slip_m) | :sliding(slip_m) => slip_m
    :stuck => 0.0
  }
}

pub fn State.label(self) -> Str {
  match self {
    :imposed(_) => "imposed"
    :stuck => "stuck"
    :sliding(_) => "sliding"
  }
}

pub type Strength = F64 where it >= 0.0

// What the model says of one patch. `initial_mpa` is the shear stress that it starts with.
pub data Condition { imposed_m: F64?, strength_mpa: Strength, initial_mpa: F64 }

// An imposed patch has its own slip, whatever is given here.
pub fn Condition.state_after(self, slip_m: F64) -> State {
  if @imposed_m is some(imposed_m) { return :imposed(imposed_m) }
  if slip_m == 0.0 { :stuck } else { :sliding(slip_m) }
}

// Whether the patch may be in this state, under this final shear stress.
pub fn Condition.allows(self, state: State, shear_mpa: F64) -> Bool {
  match state {
    :imposed(slip_m) => @imposed_m == slip_m
    :stuck => @imposed_m is none and shear_mpa.abs() <= @strength_mpa + tolerance_mpa
    :sliding(slip_m) => {
      driving_mpa = if slip_m > 0.0 { shear_mpa } else { -shear_mpa }
      @imposed_m is none
        and (slip_m > 0.0 or slip_m < 0.0)
        and @strength_mpa - tolerance_mpa <= driving_mpa <= @strength_mpa + tolerance_mpa
    }
  }
}
