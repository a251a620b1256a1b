// Traces that cross, that overlap, or that are joined.
import server/scenarios { read_file, run_command }
import ../main { expect_summary, failure, read_table, with_model, write_model }
import ../samples { Trace }
import ../sketches { Fault, Sketch, plan_of, row_of_three, stepover_example }

test "crossing traces are refused, and nothing is written" with scenarios {
  with_model(row_of_three.with_trace("B, east", [(3, -1), (3, 1)]), () => {
    expect run_command("model.json out") == failure(
      1,
      `segment 2 of "野島" crosses segment 1 of "B, east"; traces may only meet where one of them ends`,
    )
    expect read_file("out/patches.csv") is none
  })
}

// Main's second segment is slanted, so few of its points are whole millimeters.
fn with_branch(branch: Trace, friction: F64 = 0.56) -> Sketch {
  plan_of([Fault("Main", [(-10, 0), (0, 0), (12, 4)], friction), Fault("Branch", branch, friction)])
}

test "a branch that rounding leaves short of a slanted segment ends on it" with scenarios {
  with_model(with_branch([(4, 1.333333333), (11, -1)]), () => {
    expect_summary(run_command("model.json out"), ["Main 20 18 8 1", "Branch 0 8 7 0.07017"])
  })
}

test "a branch that rounding takes past a slanted segment ends on it" with scenarios {
  with_model(with_branch([(4, 1.333333333), (10, 5)]), () => {
    expect_summary(run_command("model.json out"), ["Main 20 18 8 1", "Branch 0 0 15 0"])
  })
}

test "an imposed segment slips on both sides of a junction, and keeps its number" with scenarios {
  with_model(with_branch([(2, 6), (4, 1.333333333)], friction: 0.6).with_imposed_segment(2), () => {
    expect_summary(run_command("model.json out"), ["Main 26 15 5 1", "Branch 0 0 11 0"])
    expect read_table("out/patches.csv")[21..47].all(row => row[1] == "2" and row[6] == "imposed")
  })
}

test "a ring that misses closing by 1 mm slips as a block, and loads nothing" with scenarios {
  sketch = plan_of([
    Fault("Ring", [(0, 0), (4, 0), (4, 3), (0, 0.000001)], friction: 0.6),
    Fault("Next", [(5, 0), (9, 0)], friction: 0.551),
  ])

  with_model(sketch.with_imposed_segment(none).with_slip(2), () => {
    expect_summary(run_command("model.json out"), ["Ring 24 0 0 2", "Next 0 0 8 0"])
  })
}

test "an X is solved if one stroke is two traces that end on the other" with scenarios {
  sketch = plan_of([
    Fault("Main", [(-10, 0), (0, 0), (8, 0)], friction: 0.6),
    Fault("North", [(4, 0), (8, 3)], friction: 0.48),
    Fault("South", [(0, -3), (4, 0)], friction: 0.48),
  ])

  with_model(sketch, () => {
    ran = run_command("model.json out")
    expect_summary(ran, ["Main 20 12 4 1", "North 0 8 2 0.108", "South 0 0 10 0"])
  })
}

test "a branch that goes 5 mm past a slanted segment crosses it" with scenarios {
  with_model(with_branch([(4, 1.333328), (10, 5)]), () => {
    expect run_command("model.json out") == failure(
      1,
      `segment 2 of "Main" crosses segment 1 of "Branch"; traces may only meet where one of them ends`,
    )
  })
}

test "a slanted stretch that's traced twice is refused" with scenarios {
  trace: Trace = [(7, -0.545455), (8, -1.090909), (10, -2.181818)]
  with_model(stepover_example().with_more_faults([Fault("Copy", trace, friction: 0.55)]), () => {
    expect run_command("model.json out") == failure(
      1,
      `segment 1 of "Splay" overlaps segment 1 of "Copy"; traces may only meet where one of them ends`,
    )
    expect read_file("out/patches.csv") is none
  })
}

fn with_twin(y_km: F64) -> Sketch {
  stepover_example().with_more_faults([
    Fault("Far", [(-4, 12), (2, 12)], friction: 0.7),
    Fault("Twin", [(-3, 13), (-2, y_km), (0, y_km), (1, 13)], friction: 0.7),
  ])
}

test "a stretch 2 mm from another overlaps it, and one 3 mm away doesn't" with scenarios {
  with_model(with_twin(12.000002), () => {
    ran = run_command("model.json out")
    expect ran.exit_code == 1 and ran.stderr.contains(`"Far" overlaps segment 2 of "Twin"`)

    write_model(with_twin(12.000003))
    expect_summary(run_command("model.json out"), [
      "Main 56 57 32 1",
      "Stepover 0 35 48 0.02761",
      "Splay 0 16 35 0.2603",
      "Shadowed 0 0 45 0",
      "Far 0 0 24 0",
      "Twin 0 0 20 0",
    ])
  })
}
