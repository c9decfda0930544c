// These tests run the real main on a simulated machine.
import server/scenarios { CommandResult, read_file, run_command, start_command }
import ./audit
import ./recipes { Recipe }

fn with_tool(scene: fn()) { scenarios.run(main, autostart: false, scene) }

// A groove that's 6 mm wide all along, with two stations and the cap 6.5 mm up.
const square = "--length 15 --thickness 5 --gap 6 --gap-wander 0 --bevel 0 --bevel-wander 0"

test "a square groove's plan matches one worked out by hand" with scenarios {
  // The root is a mid-sized bead of 19 mm², which leaves 20 of the 39 mm² for the cap.
  expected = """
    Seam 1: 15 mm long in 5 mm plate, root face 1.5 mm, gap 6 ± 0 mm, bevels 0 ± 0°
    Beads 16 to 22 mm², layers 1.5 to 6.5 mm thick (3 preferred), cap 1.5 to 3 mm high

    Beads per station (L1 is the root layer, and * marks a breakpoint)
    station   at mm  gap mm  left °  right °  L1   L2   beads  least mm²  most mm²  cap mm
          0   0.000   6.000    0.00     0.00   1    1       2      19.00     20.00   1.500
          1  15.000   6.000    0.00     0.00   1    1       2      19.00     20.00   1.500

    Breakpoints
    None: each layer keeps its count.

    """
  with_tool(() => {
    expect run_command(square) == CommandResult { stdout: expected }
  })
}

test "the CSV has a row for each bead at each station" with scenarios {
  with_tool(() => {
    expect run_command("{square} --csv beads.csv").exit_code == 0
    expect (read_file("beads.csv") else "").lines()[1..] == [
      "0,0.000,6.000,0.00,0.00,1,1,1,19.00,0.000,-3.000,3.000,3.167,-3.000,3.000",
      "0,0.000,6.000,0.00,0.00,2,1,1,20.00,3.167,-3.000,3.000,6.500,-3.000,3.000",
      "1,15.000,6.000,0.00,0.00,1,1,1,19.00,0.000,-3.000,3.000,3.167,-3.000,3.000",
      "1,15.000,6.000,0.00,0.00,2,1,1,20.00,3.167,-3.000,3.000,6.500,-3.000,3.000",
    ]
  })
}

// Runs the tool, and audits its output if it made a plan.
fn run_audited(recipe: Recipe) -> CommandResult {
  ran = run_command("{recipe.arguments()} --csv beads.csv")
  if ran.exit_code == 0 {
    audit.check(ran.stdout, read_file("beads.csv") else "", recipe)
  }

  ran
}

type Plate = Int where 8 <= it <= 30
type RootFace = Int where 0 <= it <= 3
type Bevel = Int where 15 <= it <= 45
type LeastArea = Int where 8 <= it <= 16
type AreaSpread = Int where 5 <= it <= 20

test "the output of any workable recipe keeps the spec's rules" (
  seed: u64,
  plate: Plate,
  root_face: RootFace,
  bevel: Bevel,
  least: LeastArea,
  spread: AreaSpread,
) with scenarios {
  recipe = Recipe {
    seed,
    thickness: F64(plate),
    root_face: F64(root_face),
    bevel: F64(bevel),
    min_area: F64(least),
    max_area: F64(least + spread),
    max_layer: 8.0,
  }

  with_tool(() => { expect run_audited(recipe).exit_code == 0 })
}

test "the drawing has the key sections, or all of them if asked" with scenarios {
  with_tool(() => {
    expect run_command("{square} --spacing 1 --svg key.svg").exit_code == 0
    expect (read_file("key.svg") else "").count("<title>Station ") == 2

    expect run_command("{square} --spacing 1 --svg all.svg --all-sections").exit_code == 0
    drawn = read_file("all.svg") else ""
    expect drawn.count("<title>Station ") == 16
    expect drawn.count("<title>L2: 1 × 20.00 mm², up to 6.500 mm</title>") == 16
  })
}

test "the drawing doesn't replace the CSV" with scenarios {
  with_tool(() => {
    ran = run_command("{square} --csv out --svg ./out")
    expect ran.exit_code == 2 and ran.stderr.contains("--csv and --svg are the same file")
    expect (read_file("out") else "").starts_with("station,")
  })
}

test "a file that can't be saved is reported" with scenarios {
  with_tool(() => {
    expect run_command("--csv missing/beads.csv") == CommandResult {
      exit_code: 3,
      stderr: "groovefill: \"missing/beads.csv\": no such file or folder\n",
    }
  })
}

// Kept so that a seed goes on giving the seam and the plan that people have compared theirs with.
const seed_4: Str = embed "../test/seed-4.txt"

test "a seed always gives the same plan" with scenarios {
  with_tool(() => {
    expect run_command("--seed 4 --length 1000 --spacing 50") == CommandResult { stdout: seed_4 }
  })
}

test "a groove that can't be filled gets a reason and no table" with scenarios {
  with_tool(() => {
    expect run_command("{square} --min-area 60 --max-area 70 --csv beads.csv") == CommandResult {
      exit_code: 1,
      stderr: "groovefill: found no plan: no whole number of beads fills layer 1 at 0 mm along "
        + "the seam. Try a wider range of areas, smaller beads or a wider range of layer thickness\n",
    }

    expect read_file("beads.csv") is none

    ran = run_command("{square} --min-layer 5 --layer 5 --max-layer 5")
    expect ran.exit_code == 1 and ran.stdout == ""
    expect ran.stderr.contains("no whole number of layers")
  })
}

table BadRecipe | arguments: Str   | message: Str {
  no_spacing    | "--spacing 0"    | "--spacing: must be above 0"
  negative_gap  | "--gap -1"       | "--gap: must be from 0 to 1000"
  tall_face     | "--root-face 26" | "--root-face is above --thickness"
  gap_closes    | "--gap 1"        | "--gap-wander is above --gap"
  huge_gap      | "--gap 1000"     | "--gap and --gap-wander add up to more than 1000"
  overhang      | "--bevel 3"      | "--bevel-wander is above --bevel"
  flat_bevel    | "--bevel 79"     | "--bevel and --bevel-wander add up to more than 80"
  no_bead       | "--min-area 0"   | "--min-area: must be above 0"
  no_areas      | "--min-area 23"  | "--min-area is above --max-area"
  thick_layer   | "--layer 7"      | "--layer isn't between --min-layer and --max-layer"
  tall_cap      | "--cap-height 4" | "--cap-height is above --max-reinforcement"
  no_drawing    | "--all-sections" | "--all-sections needs --svg"
}

test "a recipe that makes no sense is refused" with scenarios {
  with_tool(() => {
    for bad in BadRecipe.all {
      ran = run_command(bad.arguments)
      expect ran.exit_code == 2 and ran.stdout == ""
      expect ran.stderr.contains(bad.message)
    }
  })
}

test "a reader that goes away ends the tool with 141" with scenarios {
  with_tool(() => {
    process = start_command("")
    process.close_output()
    expect process.wait_for_exit(1m) == 141
  })
}
