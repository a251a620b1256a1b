// One whole run, from a model's bytes to the results. It uses no ports.
import ./ground { Ground }
import ./ground_picture
import ./grouping
import ./junctions
import ./map_picture
import ./model
import ./network
import ./patch_limit { TooManyPatches }
import ./profile_picture
import ./resolution
import ./solution { Solution }
import ./stress_map { StressMap }
import ./tables
import ./tracing
import ./warnings

// The most work that a model may ask for, in case it has a typo.
pub data Limits { patches: Int, map_points: Int }

pub data ResultFile { name: Text, contents: Text }
pub data Results { files: List<ResultFile>, summary: Text, warnings: List<Text> }

// Each case holds a message for the user.
pub type Failure = refused(Text) | unsolved(Text)

const unsolved_advice = "shorten patch_length_km where faults run close together or meet at a "
  + "sharp angle, and give a closed ring of faults some strength"

fn solve(source: [u8], limits: Limits) -> Solution {
  claim if succeeds {
    model.parse(source, limits.patches) returns given and identical(result.model, given)
  }

  given = model.parse(source, limits.patches) catch e { fail Failure.refused(e.message) }
  if given.map.points > limits.map_points {
    fail Failure.refused(
      "map.points is {given.map.points}, which is more than {limits.map_points}; "
        + "lower it or raise --max-map-points"
    )
  }

  Solution(given, limits.patches) catch e {
    fail match e {
      TooManyPatches(excess) => Failure.refused(excess.message())
      solution.Unsolved(unsolved) => Failure.unsolved(
        "no stable equilibrium was found on \"{unsolved.fault_name}\"; {unsolved_advice}"
      )
    }
  }
}

pub fn run(source: [u8], limits: Limits) -> Results {
  // Nothing that comes after the first answer, such as the check of resolution, can fail the run.
  claim succeeds == (solve(source, limits) returns _)
  claim if succeeds {
    solve(source, limits) returns solved and result == report(solved)
  }

  // No model is solved, and no map is made, unless the map is within the limit.
  claim before Solution.new(given, _) { given.map.points <= limits.map_points }
  claim before StressMap.new(solved) { solved.model.map.points <= limits.map_points }

  // These compare segments in pairs, so they'd take minutes over a model that's far too large.
  claim before tracing.check_not_retraced(traces) {
    traces.sum(each => each.size - 1) <= limits.patches
  }

  claim before junctions.join(traces) { traces.sum(each => each.size - 1) <= limits.patches }
  claim before network.Network.new(routes) { junctions.join returned routes }

  report(solve(source, limits))
}

// Every file shows the same solution, and each picture shows the same map or ground as its table.
fn report(solved: Solution) -> Results {
  claim result.files.size == if solved.model.surface is none { 4 } else { 6 }
  claim result.files[..4].map(file => file.name)
    == ["patches.csv", "slip_profiles.svg", "stress_map.csv", "stress_map.svg"]
  claim tables.lists_patches(result.files[0].contents, solved)
  claim tables.lists_points(result.files[2].contents, StressMap(solved))

  spec grouped = grouping.by_fault(solved)
  claim result.files[1].contents == profile_picture.draw(grouped)
  claim result.files[3].contents
    == map_picture.draw(StressMap(solved), grouped, has_surface: solved.model.surface is not none)
  claim if solved.model.surface is none { result.summary == tables.summary(grouped) }
  claim if solved.model.surface is some(options) {
    moved = Ground(solved, options)
    result.files[4].name == "surface.csv"
      and tables.lists_readings(result.files[4].contents, moved.profile + moved.stations)
      and result.files[5].name == "surface.svg"
      and result.files[5].contents == ground_picture.draw(moved)
      and result.summary == tables.summary(grouped) + tables.station_summary(moved.stations)
  }

  given = solved.model
  faults = grouping.by_fault(solved)
  map = StressMap(solved)
  has_surface = given.surface is not none
  var files: List<ResultFile> = [
    ResultFile { name: "patches.csv", contents: tables.patches_csv(solved) },
    ResultFile { name: "slip_profiles.svg", contents: profile_picture.draw(faults) },
    ResultFile { name: "stress_map.csv", contents: tables.map_csv(map) },
    ResultFile { name: "stress_map.svg", contents: map_picture.draw(map, faults, has_surface) },
  ]

  var summary = tables.summary(faults)
  if given.surface is some(options) {
    moved = Ground(solved, options)
    readings = moved.profile + moved.stations
    files.push(ResultFile { name: "surface.csv", contents: tables.ground_csv(readings) })
    files.push(ResultFile { name: "surface.svg", contents: ground_picture.draw(moved) })
    summary += tables.station_summary(moved.stations)
  }

  found = warnings.find(given, solved.answer.problem) + resolution.warnings(solved)
  Results { files, summary, warnings: found }
}
