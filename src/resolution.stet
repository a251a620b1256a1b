// Checks whether an answer has settled, by solving the model again with half the patch length.
// Only warnings leave this module, so that the second answer can't get into the results.
import printf
import ./grouping { FaultOutcomes }
import ./model { Model }
import ./patch_limit { TooManyPatches }
import ./patches
import ./solution { Answer, Solution }

// The second answer takes about eight times as long as the first.
const max_sliding = 1000

// A fault is unsettled if its total changes by more than both of these fractions.
const fraction_of_own = 0.1
const fraction_of_all = 0.01

pub fn warnings(solved: Solution) -> List<Text> {
  if is_too_large(solved.answer) or (solved.resting is some(before) and is_too_large(before)) {
    return [unchecked("more than {max_sliding.with_commas()} patches slide")]
  }

  halved = solve_halved(solved.model) catch solution.Unsolved(_) {
    return [unchecked("no stable equilibrium was found with patches half as long")]
  }

  (faults, halved_faults) = (grouping.by_fault(solved), grouping.by_fault(halved))
  totals = List.filled_by(faults.size, at => Totals {
    name: faults[at].name,
    given: total_of(faults[at]),
    halved: total_of(halved_faults[at]),
  })

  unsettled(totals).map(each => each.warning())
}

fn is_too_large(answer: Answer) -> Bool {
  answer.outcomes.count(outcome => outcome.state is :sliding(_)) > max_sliding
}

fn unchecked(reason: Str) -> Text { "the resolution is unchecked, since {reason}" }

// This needs no limit on patches, since it has at most twice as many as were allowed.
fn solve_halved(model: Model) -> Solution {
  halves = patches.divide(
    model.network,
    model.patch_length_km / 2.0,
    Int.max_value(),
  ) catch TooManyPatches(_) {
    panic("there's no limit")
  }

  Solution.on_patches(model, halves)
}

// Slip times length in m·km, whichever way it goes, over the patches that aren't imposed.
fn total_of(fault: FaultOutcomes) -> F64 {
  fault.patches
    .filter(each => each.outcome.state is not :imposed(_))
    .sum(each => each.outcome.state.slip_m().abs() * each.patch.length_km())
}

// One fault's totals, with the given patch length and with half of it.
data Totals { name: Text, given: F64, halved: F64 }

fn unsettled(totals: [Totals]) -> List<Totals> {
  of_all = max(totals.sum(each => each.given), totals.sum(each => each.halved))
  totals.filter(each => {
    change = (each.given - each.halved).abs()
    change > fraction_of_own * max(each.given, each.halved) and change > fraction_of_all * of_all
  })
}

fn Totals.warning(self) -> Text {
  "the slip on \"{@name}\" hasn't settled: slip times length is {rounded(@given)} m·km, "
    + "but {rounded(@halved)} with patches half as long; shorten patch_length_km"
}

fn rounded(total: F64) -> Text { printf.format_double(total, 'g', 3) }
