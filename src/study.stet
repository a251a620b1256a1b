// One whole run, from a model's bytes to the results. It uses no ports.
import ./equilibrium { Problem }
import ./map_picture
import ./model
import ./patches
import ./profile_picture
import ./stress_map { StressMap }
import ./tables
import ./warnings

pub data ResultFile { name: Text, contents: Text }
pub data Results { files: List<ResultFile>, summary: Text, warnings: List<Text> }

// Each case holds a message for the user.
pub type Failure = refused(Text) | unsolved(Text)

const unsolved_advice = "shorten patch_length_km where faults run close together or meet at a "
  + "sharp angle, and give a closed ring of faults some strength"

pub fn run(source: [u8], max_patches: Int) -> Results {
  given = model.parse(source) catch e { fail Failure.refused(e.message) }
  divided = patches.divide(given.network, given.patch_length_km, max_patches) catch _ {
    fail Failure.refused(
      "there would be more than {max_patches} patches; raise patch_length_km or --max-patches"
    )
  }

  problem = Problem(given, divided)
  outcomes = equilibrium.solve(problem) catch e {
    name = given.faults[problem.patches[e.patch].leg.fault].name
    fail Failure.unsolved("no stable equilibrium was found on \"{name}\"; {unsolved_advice}")
  }

  faults = equilibrium.by_fault(given, problem, outcomes)
  map = StressMap(given, problem, outcomes)
  Results {
    files: [
      ResultFile { name: "patches.csv", contents: tables.patches_csv(given, problem, outcomes) },
      ResultFile { name: "slip_profiles.svg", contents: profile_picture.draw(faults) },
      ResultFile { name: "stress_map.csv", contents: tables.map_csv(map) },
      ResultFile { name: "stress_map.svg", contents: map_picture.draw(map, faults) },
    ],
    summary: tables.summary(faults),
    warnings: warnings.find(given, problem),
  }
}
