// Runs that fail, and the files that they leave.
import server/scenarios { read_file, run_command, write_file }
import ../main { failure, read_results, result_names, with_model, with_source, write_model }
import ../samples { Trace }
import ../sketches { Fault, Sketch, main_and_next, row_of_three, section_of }

const ring: Trace = [(3, 1), (6, 1), (3, 3), (3, 1)]
const crossing: Trace = [(3, -1), (3, 1)]

fn with_no_strength(trace: Trace) -> Sketch {
  Sketch { ..row_of_three, faults: [row_of_three.faults[0], Fault("B, east", trace, friction: 0)] }
}

test "a ring with no strength can't hold what pushes it" with scenarios {
  with_model(with_no_strength(ring), () => {
    ran = run_command("model.json out")
    expect ran.exit_code == 4
    expect ran.stderr.starts_with(`faultslip: no stable equilibrium was found on "B, east"; `)
    expect read_file("out/patches.csv") is none
  })
}

test "a misspelled field is refused by name, and nothing is written" with scenarios {
  var sketch = main_and_next
  sketch.faults[1].cohesion_mpa = 1
  with_source(sketch.json().replace("cohesion_mpa", "cohesion"), () => {
    ran = run_command("model.json out")
    expect ran.exit_code == 1 and ran.stdout == "" and ran.stderr.contains("cohesion")
    expect read_file("out/patches.csv") is none
  })
}

test "a model that's refused or has no answer leaves earlier results as they were" with scenarios {
  (trace, exit_code) = each((crossing, 1), (ring, 4))
  with_model(row_of_three, () => {
    expect run_command("model.json out").exit_code == 0
    earlier = read_results("out")
    write_model(with_no_strength(trace))
    expect run_command("model.json out").exit_code == exit_code
    expect read_results("out") == earlier
  })
}

test "files that can't be read or written" with scenarios {
  with_model(row_of_three, () => {
    expect run_command("missing out") == failure(2, `"missing": no such file or folder`)
    expect run_command("model.json model.json").exit_code == 3

    write_file("patches.csv", row_of_three.json())
    expect run_command("patches.csv .")
      == failure(2, "the model would be overwritten by patches.csv")
    expect read_file("patches.csv") == row_of_three.json()
  })
}

test "a model that's inside the results' folder isn't overwritten" with scenarios {
  with_model(main_and_next, () => {
    write_file("out/patches.csv", main_and_next.json())
    expect run_command("out/patches.csv out")
      == failure(2, "the model would be overwritten by patches.csv")
    expect read_file("out/patches.csv") == main_and_next.json()
  })
}

fn expect_whole_files(sketch: Sketch, names: [Text]) {
  with_model(sketch, () => {
    write_file("next.json", sketch.with_slip(3).json())
    expect run_command("model.json out").exit_code == 0
    expect run_command("next.json fresh").exit_code == 0
    (earlier, fresh) = (read_results("out", names), read_results("fresh", names))

    ran = simulate(() => run_command("next.json out"))
    for at, contents in read_results("out", names) {
      expect earlier[at] != fresh[at]
      expect contents == fresh[at] or (ran.exit_code != 0 and contents == earlier[at])
    }
  })
}

test "whatever fails, each file is whole, and all are new if the run succeeded" with scenarios {
  expect_whole_files(row_of_three, result_names)
}

test "whatever fails, each of a vertical section's six files is whole" with scenarios {
  short = section_of([Fault("Main", [(0, 0), (0, -1)], friction: 0.6)])
  expect_whole_files(short, result_names + ["surface.csv", "surface.svg"])
}
