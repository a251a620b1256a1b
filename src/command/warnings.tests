// The warnings of an overloaded fault, of coarse patches and of slip that hasn't settled.
import server/scenarios { run_command }
import ../main { expect_summary, read_table, unsettled_warning, with_model, write_model }
import ../sketches { Fault, plan_of, row_of_three }

test "a fault that the background alone overloads gets one warning" with scenarios {
  var overloaded = row_of_three
  overloaded.background.shear_yz_mpa = -6
  with_model(overloaded, () => {
    ran = run_command("model.json out")
    expect ran.exit_code == 0
    expect ran.stderr
      == "faultslip: warning: the background stress alone is above the strength "
        + "of \"野島\", so its slip isn't all due to the imposed slip\n"
  })
}

test "patches that are too coarse for a gap get a warning, until they're shortened" with scenarios {
  close = row_of_three.with_trace("B, east", [(3, 0.5), (3, 6)])
  with_model(close, () => {
    ran = run_command("model.json out")
    expect ran.exit_code == 0
    expect ran.stderr.starts_with(`faultslip: warning: the patches of "野島" are too coarse`)
    expect ran.stderr.cut('\n').1 == unsettled_warning("野島", 0.457, 0.586)

    write_model(close.with_patch_length(1))
    expect run_command("model.json out").stderr == unsettled_warning("野島", 0.586, 0.654)
  })
}

test "the coarse warning starts at 0.4 of a patch's length, and spares an imposed patch"
    with scenarios {
  (x, y, is_warned) = each((3.0, 0.79, true), (3.0, 0.81, false), (1.0, 0.5, false))
  with_model(row_of_three.with_trace("B, east", [(x, y), (x, 6)]), () => {
    ran = run_command("model.json out")
    expect ran.exit_code == 0
    expect ran.stderr.contains("too coarse") == is_warned
  })
}

test "a ring that misses closing by a meter gets the coarse warning" with scenarios {
  ring = row_of_three.with_trace("B, east", [(6, 1), (9, 1), (9, 4), (6, 4), (6, 1.001)])
  with_model(ring, () => {
    expect run_command("model.json out").stderr.contains(`"B, east" are too coarse`)
  })
}

// The branch leaves at 12 degrees, which patches of half a kilometer are too long for.
const sharp_branch = plan_of([
  Fault("Main", [(-14, 0), (0, 0), (8, 0)], friction: 0.6),
  Fault("Branch", [(0, 0), (4.9, -1)], friction: 0.6),
]).with_slip(2)

test "slip that hasn't settled is warned of, and is still what's reported" with scenarios {
  with_model(sharp_branch, () => {
    ran = run_command("model.json out")
    expect_summary(ran, ["Main 28 16 0 2", "Branch 0 11 0 1.326"])
    expect ran.stderr
      == unsettled_warning("Main", 2.24, 3.64) + unsettled_warning("Branch", 2.6, 1.54)
  })
}

test "the limit on patches doesn't apply to the second answer" with scenarios {
  with_model(sharp_branch, () => {
    expect run_command("model.json out --max-patches 55") == run_command("model.json out")
  })
}

test "a second answer that isn't found only adds a warning" with scenarios {
  sharp = row_of_three.with_trace("B, east", [(3, 0), (0.9, 0.1)])
  with_model(sharp, () => {
    ran = run_command("model.json out")
    expect_summary(ran, ["野島 1 2 0 1", "B, east 0 0 2 0"])
    expect ran.stderr
      == "faultslip: warning: the resolution is unchecked, since no stable equilibrium was found "
        + "with patches half as long\n"
    expect read_table("out/patches.csv").size == 6

    write_model(sharp.with_patch_length(1))
    expect run_command("model.json out").exit_code == 4
  })
}

test "if more than 1,000 patches slide, the results come with no second answer" with scenarios {
  sketch = plan_of([
    Fault("Main", [(-10, 0), (-9, 0)], friction: 0.6),
    Fault("Weak", [(0, 0), (10.01, 0)], friction: 0.45),
  ])

  with_model(sketch.with_patch_length(0.01).with_slip(0), () => {
    ran = run_command("model.json out")
    expect_summary(ran, ["Main 100 0 0 0", "Weak 0 1001 0 0.6677"])
    expect ran.stderr.contains("the resolution is unchecked")
  })
}
