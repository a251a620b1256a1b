// What `event_only` leaves out of the results.
import math { pi }
import server/scenarios { read_file, run_command, write_file }
import ../main {
  expect_numbers, expect_summary, read_results, read_table, unsettled_warning, with_model,
  with_source,
}
import ../samples { Trace }
import ../sketches { Background, Fault, Sketch, main_and, main_and_next, splayed }

// The background alone puts 11 MPa on Weak, whose strength is 9.
fn with_weak(trace: Trace = [(1, 1), (9, 1)]) -> Sketch {
  main_and(Fault("Weak", trace, friction: 0.45))
}

test "with event_only, an overloaded fault starts at its strength, with no warning" with scenarios {
  with_model(with_weak().with_event_only(), () => {
    ran = run_command("model.json out")
    expect_summary(ran, ["Main 20 0 0 1", "Weak 0 16 0 0.2216"])
    expect ran.stderr == ""
    for row in read_table("out/patches.csv")[21..] {
      expect_numbers(row[8..], [9.0, 0.0, 9.0, 9.0])
    }
  })
}

test "an event_only that's false is the same as none" with scenarios {
  with_model(with_weak().with_event_only(false), () => {
    ran = run_command("model.json out")
    expect_summary(ran, ["Main 20 0 0 1", "Weak 0 16 0 0.7484"])
    expect ran.stderr.contains("the background stress alone")

    write_file("plain.json", with_weak().json())
    expect run_command("plain.json plain") == ran and read_results("plain") == read_results("out")
  })
}

test "event_only changes nothing if the background overloads no fault" with scenarios {
  with_model(main_and_next.with_event_only(), () => {
    ran = run_command("model.json out")
    expect_summary(ran, ["Main 20 0 0 1", "Next 0 16 0 0.1754"])

    write_file("plain.json", main_and_next.json())
    expect run_command("plain.json plain") == ran and read_results("plain") == read_results("out")
  })
}

test "an event_only that isn't true or false is refused by name" with scenarios {
  value = each(`"yes"`, `"true"`, "1", "0", "null")
  with_source(with_weak().with_event_only(true).json().replace("true", value), () => {
    ran = run_command("model.json out")
    expect ran.exit_code == 1 and ran.stdout == "" and ran.stderr.contains("event_only")
    expect read_file("out/patches.csv") is none
  })
}

test "with event_only, stations see only what the event adds" with scenarios {
  var creeping =
    splayed([]).with_patch_length(0.5).with_slip(1).with_stations([("West", -8), ("East", 1.5)])
  creeping.background = Background {
    shear_xz_mpa: 3,
    shear_xz_mpa_per_km: 5,
    normal_mpa: 0,
    normal_mpa_per_km: 10,
  }

  with_model(creeping.with_event_only(), () => {
    ran = run_command("model.json out")
    expect ran.exit_code == 0 and ran.stdout == """
      fault  imposed  sliding  stuck  peak slip (m)
      Main        16        9     15              1

      station  displacement (m)  from sliding (m)
      West              -0.2873           -0.1220
      East               0.3830            0.3084

      """
  })
}

test "the resting state's slip loads the faults beyond it" with scenarios {
  beyond = Fault("Beyond", [(9.5, 0), (17, 0)], friction: 0.59)
  with_model(with_weak([(9, 1), (1, 1)]).with_more_faults([beyond]).with_event_only(), () => {
    expect_summary(run_command("model.json out"), [
      "Main 20 0 0 1",
      "Weak 0 16 0 -0.2233",
      "Beyond 0 6 9 0.03023",
    ])
  })
}

// Subtracting two runs would have Weak slide back by up to 0.46 m, against 9 MPa.
test "a fault that slid at rest locks when the event unloads it" with scenarios {
  with_model(with_weak([(-9, 2), (-1, 2)]).with_event_only(), () => {
    expect_summary(run_command("model.json out"), ["Main 20 0 0 1", "Weak 0 0 16 0"])
    for row in read_table("out/patches.csv")[21..] {
      x = row[3].to_float() else panic("it's a number")
      change = 15.0 / pi * (x / (x * x + 4.0) - (x + 10.0) / ((x + 10.0) * (x + 10.0) + 4.0))
      expect_numbers(row[7..], [0.0, 9.0, change, 9.0 + change, 9.0])
    }
  })
}

test "the check of resolution compares the event's totals" with scenarios {
  coarse = with_weak([(-0.5, 0.8), (11.5, 0.8)]).with_friction("Weak", 0.3).with_patch_length(2)

  with_model(coarse.with_event_only(), () => {
    ran = run_command("model.json out")
    expect_summary(ran, ["Main 5 0 0 1", "Weak 0 6 0 0.424"])
    expect ran.stderr == unsettled_warning("Weak", 3.64, 2.9)
  })
}
