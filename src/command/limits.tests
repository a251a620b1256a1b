// The limits on patches and on map points.
import server/scenarios { CommandResult, read_file, run_command }
import ../main { expect_summary, failure, with_model, write_model }
import ../sketches { Grid, main_and_next, row_of_three, stepover_example }

test "the limit on patches can be changed" with scenarios {
  with_model(row_of_three, () => {
    expect run_command("model.json out --max-patches 2") == failure(
      1,
      "the traces have 3 segments, so there would be more than 2 patches; "
        + "list fewer points or raise --max-patches",
    )
    expect run_command("model.json out --max-patches 3").exit_code == 0

    write_model(row_of_three.with_patch_length(1))
    expect run_command("model.json out --max-patches 5")
      == failure(1, "there would be more than 5 patches; raise patch_length_km or --max-patches")
    expect run_command("model.json out --max-patches 6").exit_code == 0
  })
}

test "the limit on patches is for all of the faults together" with scenarios {
  with_model(main_and_next, () => {
    expect run_command("--max-patches 35 model.json out")
      == failure(1, "there would be more than 35 patches; raise patch_length_km or --max-patches")
  })
}

test "by default, more than 20,000 patches are refused" with scenarios {
  with_model(row_of_three.with_patch_length(0.0003), () => {
    expect run_command("model.json out").stderr.contains("more than 20000 patches;")
  })
}

test "more segments than the limit on patches get advice that can help" with scenarios {
  longest = stepover_example().with_patch_length(1000)
  with_model(longest, () => {
    expect run_command("--max-patches 6 model.json out") == failure(
      1,
      "the traces have 7 segments, so there would be more than 6 patches; "
        + "list fewer points or raise --max-patches",
    )
    expect read_file("out/patches.csv") is none
    expect run_command("--max-patches 7 model.json out").exit_code == 0
  })
}

const long_thin_map = Grid { x_km: (-10, 10), y_km: (3, 3.01), points: 2002 }

fn map_refusal(points: Int, limit: Int) -> CommandResult {
  failure(
    1,
    "map.points is {points}, which is more than {limit}; lower it or raise --max-map-points",
  )
}

test "by default, more than 2,001 map points are refused, and nothing is written" with scenarios {
  (map, points) = each((long_thin_map, 2002), (Grid { points: 1_000_000_000 }, 1_000_000_000))
  with_model(main_and_next.with_map(map), () => {
    expect run_command("model.json out") == map_refusal(points, 2001)
    expect read_file("out/patches.csv") is none
  })
}

test "the option is named even for more than a billion map points" with scenarios {
  with_model(main_and_next.with_map(Grid { points: each(1_000_000_001, Int.max_value()) }), () => {
    ran = run_command("model.json out")
    expect ran.exit_code == 1 and ran.stderr.contains("--max-map-points")
  })
}

test "the limit on map points can be raised" with scenarios {
  with_model(main_and_next.with_map(long_thin_map), () => {
    ran = run_command("--max-map-points 2002 model.json out")
    expect_summary(ran, ["Main 20 0 0 1", "Next 0 16 0 0.1754"])
  })
}

test "the limit on map points applies to the default too, and is at least 2" with scenarios {
  with_model(main_and_next.with_map(Grid {}), () => {
    expect run_command("model.json out --max-map-points 200") == map_refusal(201, 200)
    expect run_command("model.json out --max-map-points 2") == map_refusal(201, 2)
    expect run_command("model.json out --max-map-points 1").exit_code == 2
  })
}
