// Runs the real main on a simulated machine. This file has the helpers for that, and tests what a
// plain run prints and saves. The rest are by subject:
// - options.tests: the options that are refused, and the heading
// - root_and_cap.tests: the root pass, the cap's range and the overlap
// - width_limit.tests: --max-width
// - breakpoints.tests: flush breakpoints and steps
// - refusals.tests: seams that have no plan
// - output_files.tests: where the CSV and the SVG go
// - unusual_joints.tests and any_recipe.tests: audits of fixed and of generated recipes
import server/scenarios { CommandResult, read_file, run_command }
import ./audit
import ./drawing_audit
import ./recipes { Recipe }

pub fn with_tool(scene: fn()) { scenarios.run(main, autostart: false, scene) }

pub fn expect_report(arguments: Str, expected: Str) {
  with_tool(() => {
    expect run_command(arguments) == CommandResult { stdout: expected }
  })
}

// Runs the tool, and audits its output if it made a plan.
pub fn run_audited(recipe: Recipe) -> CommandResult {
  ran = run_command("{recipe.arguments()} --csv beads.csv --svg plan.svg --all-sections")
  if ran.exit_code != 0 { return ran }

  sections = audit.read_sections(read_file("beads.csv") else "")
  audit.check(ran.stdout, sections, recipe)
  drawing_audit.check(read_file("plan.svg") else "", sections, recipe)
  ran
}

// A groove that's 6 mm wide all along, with two stations and the cap 6.5 mm up.
pub const square = "--length 15 --thickness 5 --gap 6 --gap-wander 0 --bevel 0 --bevel-wander 0"

// These grooves don't wander, and their layers are all 3 mm thick, so each has only one plan.
pub const fixed_layers =
  "--length 20 --gap-wander 0 --bevel 45 --bevel-wander 0 --min-layer 3 --max-layer 3"

// The cap goes from two beads to one by a step, and back to two by a flush breakpoint.
pub const changing_cap = "--seed 109 --length 300 --spacing 100 --thickness 4.5 --gap 5 "
  + "--gap-wander 1.5 --bevel 45 --bevel-wander 0 --min-layer 3 --max-layer 3 --min-area 16 "
  + "--max-area 36 --max-width 11"

test "a square groove's plan matches one worked out by hand" with scenarios {
  // The root is a mid-sized bead of 19 mm², which leaves 20 of the 39 mm² for the cap.
  expected = """
    Seam 1: 15 mm long in 5 mm plate, root face 1.5 mm, gap 6 ± 0 mm, bevels 0 ± 0°
    Beads 16 to 22 mm², layers 1.5 to 6.5 mm thick (3 preferred), cap 1.5 to 3 mm high

    Beads per station (L1 is the root layer, and * marks a breakpoint)
    station   at mm  gap mm  left °  right °  L1   L2   beads  least mm²  most mm²  cap mm
          0   0.000   6.000    0.00     0.00   1    1       2      19.00     20.00   1.500
          1  15.000   6.000    0.00     0.00   1    1       2      19.00     20.00   1.500

    Breakpoints
    None: each layer keeps its count.

    """
  with_tool(() => {
    expect run_command(square) == CommandResult { stdout: expected }
  })
}

test "the CSV has a row for each bead at each station" with scenarios {
  with_tool(() => {
    expect run_command("{square} --csv beads.csv").exit_code == 0
    expect (read_file("beads.csv") else "").lines()[1..] == [
      "0,0.000,6.000,0.00,0.00,1,1,1,19.00,0.000,-3.000,3.000,3.167,-3.000,3.000",
      "0,0.000,6.000,0.00,0.00,2,1,1,20.00,3.167,-3.000,3.000,6.500,-3.000,3.000",
      "1,15.000,6.000,0.00,0.00,1,1,1,19.00,0.000,-3.000,3.000,3.167,-3.000,3.000",
      "1,15.000,6.000,0.00,0.00,2,1,1,20.00,3.167,-3.000,3.000,6.500,-3.000,3.000",
    ]
  })
}

// Returns the gap and the bevels at each station, as they're printed.
fn grooves_of(recipe: Recipe) -> List<Text> {
  rows = audit.lines_under(run_audited(recipe).stdout, "Beads per station")
  rows[1..].map(row => row.words().list()[2..5].join(" "))
}

test "the seed picks the seam, and the wavelength stretches it" with scenarios {
  with_tool(() => {
    usual = grooves_of(Recipe {})
    expect grooves_of(Recipe { length: 1_800.0, spacing: 120.0, wavelength: 1_200.0 }) == usual
    expect grooves_of(Recipe { seed: 2 }) != usual
  })
}

test "the drawing has the key sections, or all of them if asked" with scenarios {
  with_tool(() => {
    expect run_command("{square} --spacing 1 --svg key.svg").exit_code == 0
    expect (read_file("key.svg") else "").count("<title>Station ") == 2

    expect run_command("{square} --spacing 1 --svg all.svg --all-sections").exit_code == 0
    drawn = read_file("all.svg") else ""
    expect drawn.count("<title>Station ") == 16
    expect drawn.count("<title>L2: 1 × 20.00 mm², up to 6.500 mm</title>") == 16
  })
}

const readme: Str = embed "../README.md"

test "the README's first plan is what the tool prints" with scenarios {
  arguments = "--seed 44 --thickness 12 --gap 8 --gap-wander 4 --length 500 --spacing 100"
  with_tool(() => {
    ran = run_command(arguments)
    expect ran.exit_code == 0
    expect readme.contains(
      "out/groovefill {arguments}\n\nIt prints this:\n\n```text\n{ran.stdout}```"
    )
  })
}

// Kept so that a seed goes on giving the seam and the plan that people have compared theirs with.
const seed_4: Str = embed "../test/seed-4.txt"

test "a seed always gives the same plan" with scenarios {
  with_tool(() => {
    expect run_command("--seed 4 --length 1000 --spacing 50") == CommandResult { stdout: seed_4 }
  })
}
