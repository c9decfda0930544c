// What the tool says of a seam that has no plan. The refusals that come from a root pass, an
// overlap or a width limit are with the other tests of those.
import server/scenarios { CommandResult, read_file, run_command }
import ./main { run_audited, square, with_tool }
import ./recipes { Recipe }

test "a groove that can't be filled gets a reason and no table" with scenarios {
  with_tool(() => {
    expect run_command("{square} --min-area 60 --max-area 70 --csv beads.csv") == CommandResult {
      exit_code: 1,
      stderr: "groovefill: found no plan: no layers of whole beads fill the groove at 0 mm along "
        + "the seam. Try a wider range of areas, smaller beads or a wider range of layer thickness\n",
    }

    expect read_file("beads.csv") is none

    ran = run_command("{square} --min-layer 5 --layer 5 --max-layer 5")
    expect ran.exit_code == 1 and ran.stdout == ""
    expect ran.stderr.contains("no whole number of layers")
  })
}

test "a refusal says if no whole number of layers ends in the cap" with scenarios {
  with_tool(() => {
    // Two layers end below the cap height, and three past the reinforcement.
    ran = run_command("--thickness 10 --layer 5 --min-layer 5 --max-layer 5")
    expect ran.exit_code == 1 and ran.stdout == ""
    expect ran.stderr.contains("no whole number of layers")
  })
}

test "a refusal names the place that can't be filled" with scenarios {
  // Three single beads fill this groove at every station but those at 150 and 200 mm.
  recipe = Recipe {
    seed: 6,
    length: 400.0,
    spacing: 50.0,
    thickness: 17.0,
    gap_wander: 0.5,
    bevel: 0.0,
    bevel_wander: 0.0,
    min_area: 20.0,
    max_area: 23.0,
    min_layer: 2.0,
    max_reinforcement: 3.5,
  }

  with_tool(() => {
    expect run_audited(recipe).stderr.contains(" at 150 mm along the seam")
  })
}

// Each station can be filled, but the first only with three layers, and the last only with four.
const layers_differ = Recipe {
  seed: 9,
  length: 400.0,
  spacing: 50.0,
  thickness: 11.0,
  gap_wander: 0.5,
  bevel: 0.0,
  bevel_wander: 0.0,
  min_area: 14.0,
  max_area: 17.0,
  min_layer: 2.0,
  max_layer: 4.0,
  cap_height: 1.0,
  max_reinforcement: 2.5,
}

test "a refusal says if the stations need different numbers of layers" with scenarios {
  with_tool(() => {
    expect run_audited(layers_differ).stderr
      .contains("no one number of layers fills the groove all the way from 0 to 400 mm")
  })
}

test "a refusal says if the stations differ, though they're far apart" with scenarios {
  arguments = "--seed 19 --length 400 --spacing 200 --thickness 12 --gap 5 --bevel 0 "
    + "--bevel-wander 0 --min-area 17 --max-area 21"
  with_tool(() => {
    ran = run_command(arguments)
    expect ran.exit_code == 1 and ran.stdout == ""
    expect ran.stderr.contains(
      "no one number of layers fills the groove all the way from 0 to 400 mm"
    )
  })
}

test "a refusal says if the range of areas is too narrow to search" with scenarios {
  with_tool(() => {
    // A slice of one of these beads that's a micrometer high is 0.015 mm² or more.
    ran = run_command("--min-area 100 --max-area {each("100", "100.01")} --gap 60")
    expect ran.exit_code == 1 and ran.stdout == ""
    expect ran.stderr.contains("--min-area and --max-area are too close together")

    exact_cap = run_command("--cap-min-area 12 --cap-max-area 12")
    expect exact_cap.exit_code == 1
    expect exact_cap.stderr.contains("--cap-min-area and --cap-max-area, are too close together")
  })
}

test "each kind of refusal names --max-width just if it's given" with scenarios {
  (arguments, reason) = each(
    ("{square} --min-layer 5 --layer 5 --max-layer 5", "no whole number of layers"),
    ("{square} --min-layer 5 --layer 5 --max-layer 5 --cap-overlap 1", "as --cap-overlap needs"),
    ("--root-min-area 90 --root-max-area 99", "root pass"),
    ("{square} --min-area 60 --max-area 70", "no layers of whole beads"),
    (layers_differ.arguments(), "no one number of layers"),
    ("--min-area 100 --max-area 100.01 --gap 60", "too close together"),
  )

  with_tool(() => {
    (plain, limited) = (run_command(arguments), run_command("{arguments} --max-width 1000"))
    expect plain.stderr.contains(reason) and not plain.stderr.contains("--max-width")
    expect limited.exit_code == 1 and limited.stdout == ""
    expect limited.stderr.starts_with(plain.stderr.trim())
      and limited.stderr.contains("--max-width")
  })
}
