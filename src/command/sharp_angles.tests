// Splays, branches and folds that are so sharp that a guess at their slip can be unstable.
import server/scenarios { read_file, run_command }
import ../main { expect_summary, with_model, write_model }
import ../sketches { Fault, Sketch, Splay, main_and, row_of_three, splayed }

// The section example with this splay, and its middle station moved to stay on the wedge.
fn with_splay(splay: Splay, wedge_km: F64) -> Sketch {
  splayed([splay]).with_stations([("West", -8), ("Wedge", wedge_km), ("East", 8)])
}

test "a splay that ends just inside the imposed segment gets the coarse warning" with scenarios {
  with_model(with_splay(Splay { x_km: 2.5, depth_km: 4.01 }, wedge_km: 1.5), () => {
    ran = run_command("model.json out")
    expect ran.exit_code == 0 and ran.stdout == """
      fault  imposed  sliding  stuck  peak slip (m)
      Main        33       18     30            1.5
      Splay        0       19      0          1.455

      station  displacement (m)  from sliding (m)
      West              -0.4471           -0.1992
      Wedge             -0.5912           -0.7031
      East               0.4422            0.1943

      """
    expect ran.stderr.count("too coarse") == 1 and ran.stderr.contains(`"Splay" are too coarse`)
  })
}

test "a steeper splay that ends there gets its results too" with scenarios {
  with_model(with_splay(Splay { x_km: 1.5, depth_km: 4.01 }, wedge_km: 0.75), () => {
    ran = run_command("model.json out")
    expect ran.exit_code == 0 and ran.stdout == """
      fault  imposed  sliding  stuck  peak slip (m)
      Main        33       16     32            1.5
      Splay        0       18      0          1.608

      station  displacement (m)  from sliding (m)
      West              -0.4836           -0.2357
      Wedge             -0.7274           -0.7861
      East               0.4813            0.2334

      """
    expect ran.stderr.contains(`"Splay" are too coarse`)
  })
}

test "such a splay gets its results with event_only" with scenarios {
  sketch = with_splay(Splay { x_km: 1.0, depth_km: 4.001 }, wedge_km: 0.5).with_patch_length(0.5)
  with_model(sketch.with_event_only(), () => {
    ran = run_command("model.json out")
    expect ran.exit_code == 0 and ran.stdout == """
      fault  imposed  sliding  stuck  peak slip (m)
      Main        17        8     16            1.5
      Splay        0        9      0          1.375

      station  displacement (m)  from sliding (m)
      West              -0.4479           -0.2001
      Wedge             -0.6054           -0.6449
      East               0.4468            0.1989

      """
    expect ran.stderr.contains(`"Splay" are too coarse`)
  })
}

test "splays that end 1 m and 50 m inside get results, with or without event_only" with scenarios {
  (x_km, depth_km) = each((1.0, 4.001), (2.0, 4.05))
  sketch = with_splay(Splay { x_km, depth_km }, wedge_km: 0.5)
  with_model(sketch.with_event_only(each(true, false)), () => {
    ran = run_command("model.json out")
    expect ran.exit_code == 0 and ran.stderr.contains(`"Splay" are too coarse`)
  })
}

// Weak folds back on itself, in the shadow of the imposed slip. Patches of half a kilometer find no
// equilibrium there unless that slip holds it still.
fn folded(tip_x_km: F64 = -5.5) -> Sketch {
  main_and(Fault("Weak", [(-8, 2), (-4, 2), (tip_x_km, 2.1)], friction: 0.45)).with_slip(2)
}

test "a sharp branch or a fold gets its results if only a guess was unstable" with scenarios {
  branch = row_of_three.with_trace("B, east", [(3, 0), (1, 0.3)]).with_patch_length(1)

  with_model(branch, () => {
    expect_summary(run_command("model.json out"), ["野島 2 2 0 1", "B, east 0 0 3 0"])

    write_model(folded(tip_x_km: -5).with_event_only())
    expect_summary(run_command("model.json out"), ["Main 20 0 0 2", "Weak 0 0 11 0"])
  })
}

test "a resting state with no equilibrium exits with 4, and leaves no results" with scenarios {
  with_model(folded().with_event_only(), () => {
    ran = run_command("model.json out")
    expect ran.exit_code == 4 and ran.stdout == ""
    expect ran.stderr.starts_with(`faultslip: no stable equilibrium was found on "Weak"; `)
    expect read_file("out/patches.csv") is none

    write_model(folded())
    expect run_command("model.json out").exit_code == 0
  })
}

test "if only the finer resting state has no equilibrium, the resolution is unchecked"
    with scenarios {
  with_model(folded().with_patch_length(1).with_event_only(), () => {
    ran = run_command("model.json out")
    expect_summary(ran, ["Main 10 0 0 2", "Weak 0 0 6 0"])
    expect ran.stderr.ends_with(
      "the resolution is unchecked, since no stable equilibrium was found with patches half as long\n"
    )
  })
}
