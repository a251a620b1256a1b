// What the command prints and writes for a small model.
import math { pi }
import server/scenarios { CommandResult, read_file, run_command }
import ../main { expect_numbers, expect_summary, read_table, unsettled_warning, with_model }
import ../sketches { Fault, Sketch, plan_of, row_of_three }

// A meter of slip changes the stress by -30 / pi on its own patch, 10 / pi on the next, and 2 / pi
// on the one after. The second patch slips until it's back down to 5 MPa.
const second_slip_m = (4.0 + 10.0 / pi - 5.0) / (30.0 / pi)

test "a model that can be solved by hand" with scenarios {
  with_model(row_of_three, () => {
    summary = """
      fault    imposed  sliding  stuck  peak slip (m)
      野島           1        1      0              1
      B, east        0        0      1              0

      """
    expect run_command("model.json out")
      == CommandResult { stdout: summary, stderr: unsettled_warning("野島", 0.457, 0.586) }

    rows = read_table("out/patches.csv")
    expect rows.map(row => row[..7].join("|")) == [
      "fault|segment|along_km|x_km|y_km|length_km|state",
      "野島|1|1|1|0|2|imposed",
      "野島|2|3|3|0|2|sliding",
      "B, east|1|1|5|0|2|stuck",
    ]
    expect rows[0][7..].join("|")
      == "slip_m|initial_shear_mpa|shear_change_mpa|final_shear_mpa|strength_mpa"
    first_change = (10.0 * second_slip_m - 30.0) / pi
    third_change = (10.0 * second_slip_m + 2.0) / pi
    expect_numbers(rows[1][7..], [1.0, 4.0, first_change, 4.0 + first_change, 5.0])
    expect_numbers(rows[2][7..], [second_slip_m, 4.0, 1.0, 5.0, 5.0])
    expect_numbers(rows[3][7..], [0.0, 4.0, third_change, 4.0 + third_change, 7.0])
    expect rows[3][7] == "0"
  })
}

test "the map's file has a row for each point, with empty cells at a patch's end" with scenarios {
  with_model(row_of_three, () => {
    expect run_command("model.json out").exit_code == 0
    rows = read_table("out/stress_map.csv")
    expect rows[0].join(",")
      == "x_km,y_km,shear_xz_change_mpa,shear_yz_change_mpa,coulomb_change_mpa"
    expect rows.size == 7
    expect rows[1] == ["0", "0", "", "", ""] and rows[3] == ["2", "0", "", "", ""]

    xz = 30.0 / pi * second_slip_m * 0.2
    yz = 30.0 / pi * (second_slip_m * 0.1 - 0.5)
    expect_numbers(rows[5], [1.0, 1.0, xz, yz, yz])
  })
}

test "the profiles have a panel for each fault, with each state in its own pen" with scenarios {
  with_model(row_of_three, () => {
    expect run_command("model.json out").exit_code == 0
    picture = read_file("out/slip_profiles.svg") else panic("it's written")
    expect picture.contains(">野島</text>") and picture.contains(">B, east</text>")

    // The first panel's slip runs from -0.1 m at 200 pixels to 1.1 m at 75.
    expect picture.contains(`"80.00,85.42 435.00,85.42" fill="none" stroke="#f0b400"`)
    expect picture.contains(`"435.00,165.77 790.00,165.77" fill="none" stroke="#00a067"`)
    expect picture.contains(`"80.00,337.50 790.00,337.50" fill="none" stroke="#222222"`)
  })
}

test "the summary counts each state, and its peak keeps the slip's sign" with scenarios {
  var backward = row_of_three.with_patch_length(0.4).with_slip(-1)
  backward.background.shear_yz_mpa = 0
  with_model(backward, () => {
    ran = run_command("model.json out")
    states = read_table("out/patches.csv")[1..11].map(row => row[6])
    counts = ["imposed", "sliding", "stuck"].map(label => states.count(state => state == label))
    expect Set.of(counts).size == 3  // So that no column can pass for another.
    expect ran.stdout.lines()[1].words().list().join(" ")
      == "野島 {counts[0]} {counts[1]} {counts[2]} -1"
  })
}

test "the modulus, and a fault's own cohesion and normal stress, reach the results" with scenarios {
  sketch = plan_of([
    Fault("野島", [(-10, -2), (-5, 0), (0, 0)], friction: 0.6),
    Fault {
      name: "六甲",
      trace_km: [(1, 1), (13, 2)],
      friction: 0.6,
      cohesion_mpa: 2.7,
      normal_mpa: 15,
    },
  ])
    .with_imposed_segment(none)
    .with_slip(1.2)

  with_model(Sketch { ..sketch, shear_modulus_gpa: 25 }, () => {
    expect_summary(run_command("model.json out"), ["野島 21 0 0 1.2", "六甲 0 10 15 0.09565"])
  })
}
