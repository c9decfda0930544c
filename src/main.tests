// These tests run the real main on a simulated machine.
import server/scenarios { CommandResult, read_file, run_command, start_command, write_file }
import ./audit
import ./drawing_audit
import ./recipes { Recipe }

pub fn with_tool(scene: fn()) { scenarios.run(main, autostart: false, scene) }

// A groove that's 6 mm wide all along, with two stations and the cap 6.5 mm up.
pub const square = "--length 15 --thickness 5 --gap 6 --gap-wander 0 --bevel 0 --bevel-wander 0"

test "a square groove's plan matches one worked out by hand" with scenarios {
  // The root is a mid-sized bead of 19 mm², which leaves 20 of the 39 mm² for the cap.
  expected = """
    Seam 1: 15 mm long in 5 mm plate, root face 1.5 mm, gap 6 ± 0 mm, bevels 0 ± 0°
    Beads 16 to 22 mm², layers 1.5 to 6.5 mm thick (3 preferred), cap 1.5 to 3 mm high

    Beads per station (L1 is the root layer, and * marks a breakpoint)
    station   at mm  gap mm  left °  right °  L1   L2   beads  least mm²  most mm²  cap mm
          0   0.000   6.000    0.00     0.00   1    1       2      19.00     20.00   1.500
          1  15.000   6.000    0.00     0.00   1    1       2      19.00     20.00   1.500

    Breakpoints
    None: each layer keeps its count.

    """
  with_tool(() => {
    expect run_command(square) == CommandResult { stdout: expected }
  })
}

test "the CSV has a row for each bead at each station" with scenarios {
  with_tool(() => {
    expect run_command("{square} --csv beads.csv").exit_code == 0
    expect (read_file("beads.csv") else "").lines()[1..] == [
      "0,0.000,6.000,0.00,0.00,1,1,1,19.00,0.000,-3.000,3.000,3.167,-3.000,3.000",
      "0,0.000,6.000,0.00,0.00,2,1,1,20.00,3.167,-3.000,3.000,6.500,-3.000,3.000",
      "1,15.000,6.000,0.00,0.00,1,1,1,19.00,0.000,-3.000,3.000,3.167,-3.000,3.000",
      "1,15.000,6.000,0.00,0.00,2,1,1,20.00,3.167,-3.000,3.000,6.500,-3.000,3.000",
    ]
  })
}

// These grooves don't wander, and their layers are all 3 mm thick, so each has only one plan.
pub const fixed_layers =
  "--length 20 --gap-wander 0 --bevel 45 --bevel-wander 0 --min-layer 3 --max-layer 3"

// The cap goes from two beads to one by a step, and back to two by a flush breakpoint.
pub const changing_cap = "--seed 109 --length 300 --spacing 100 --thickness 4.5 --gap 5 "
  + "--gap-wander 1.5 --bevel 45 --bevel-wander 0 --min-layer 3 --max-layer 3 --min-area 16 "
  + "--max-area 36 --max-width 11"

pub fn expect_report(arguments: Str, expected: Str) {
  with_tool(() => {
    expect run_command(arguments) == CommandResult { stdout: expected }
  })
}

// Runs the tool, and audits its output if it made a plan.
pub fn run_audited(recipe: Recipe) -> CommandResult {
  ran = run_command("{recipe.arguments()} --csv beads.csv --svg plan.svg --all-sections")
  if ran.exit_code != 0 { return ran }

  sections = audit.read_sections(read_file("beads.csv") else "")
  audit.check(ran.stdout, sections, recipe)
  drawing_audit.check(read_file("plan.svg") else "", sections, recipe)
  ran
}

type Plate = Int where 8 <= it <= 30
type RootFace = Int where 0 <= it <= 3
type Bevel = Int where 15 <= it <= 45
type LeastArea = Int where 8 <= it <= 16
type AreaSpread = Int where 5 <= it <= 20

test "the output of any workable recipe keeps the spec's rules" (
  seed: u64,
  plate: Plate,
  root_face: RootFace,
  bevel: Bevel,
  least: LeastArea,
  spread: AreaSpread,
) with scenarios {
  recipe = Recipe {
    seed,
    thickness: F64(plate),
    root_face: F64(root_face),
    bevel: F64(bevel),
    min_area: F64(least),
    max_area: F64(least + spread),
    max_layer: 8.0,
  }

  with_tool(() => { expect run_audited(recipe).exit_code == 0 })
}

const narrow_gap = Recipe {
  thickness: 60.0,
  gap: 8.0,
  gap_wander: 3.0,
  bevel: 1.5,
  bevel_wander: 1.0,
}

const thin_plate = Recipe { thickness: 6.0, gap: 3.0, gap_wander: 1.5, bevel: 30.0 }

test "joints of unusual shapes have plans that keep the rules" with scenarios {
  recipe = each(
    narrow_gap,
    thin_plate,

    // Square grooves, by having no bevel and by having a root face as thick as the plate.
    Recipe { thickness: 12.0, gap: 9.0, gap_wander: 4.0, bevel: 0.0, bevel_wander: 0.0 },
    Recipe { thickness: 12.0, root_face: 12.0, gap: 9.0, gap_wander: 4.0 },

    // A closed root, with and without a root face, and one whose gap can all but close.
    Recipe { gap: 0.0, gap_wander: 0.0, bevel: 40.0, max_layer: 9.0 },
    Recipe { gap: 0.0, gap_wander: 0.0, root_face: 0.0, bevel: 40.0 },
    Recipe { gap: 2.001, gap_wander: 2.001, bevel: 35.0 },

    // The flattest bevels, and a gap that's wider than the plate is thick.
    Recipe { thickness: 8.0, bevel: 75.0 },
    Recipe { thickness: 8.0, gap: 40.0, gap_wander: 15.0 },

    // A cap that's level with the plate, and one that takes several layers.
    Recipe { cap_height: 0.0, max_reinforcement: 0.0 },
    Recipe { cap_height: 9.0, max_reinforcement: 9.5 },

    // An overlap where the root face ends at the surface, so that the walls bend twice there.
    Recipe { thickness: 12.0, root_face: 12.0, gap: 9.0, gap_wander: 4.0, cap_overlap: 1.0 },

    // A single pass, and a seam that ends between two multiples of the spacing.
    Recipe { thickness: 2.0, gap: 5.0, gap_wander: 0.5, length: 130.5 },
  )

  with_tool(() => { expect run_audited(recipe).exit_code == 0 })
}

test "a groove is filled even if its lower layers have to be off the middle area" with scenarios {
  // Four layers of 3.125 mm would do, each with two beads of 12.5 mm². But three layers of
  // mid-sized beads leave 3.5 mm, which is too much for two beads and too little for three.
  recipe = Recipe {
    thickness: 11.0,
    gap: 8.0,
    gap_wander: 0.0,
    bevel: 0.0,
    bevel_wander: 0.0,
    min_area: 11.0,
    max_area: 13.0,
    min_layer: 2.0,
    max_layer: 3.5,
    max_reinforcement: 2.5,
  }

  with_tool(() => { expect run_audited(recipe).exit_code == 0 })
}

test "the largest joint that's allowed keeps the rules" with scenarios {
  recipe = Recipe {
    length: 1_000_000_000.0,
    spacing: 500_000_000.0,
    wavelength: 1_000_000_000.0,
    thickness: 1_000.0,
    root_face: 0.0,
    gap: 1_000.0,
    gap_wander: 0.0,
    bevel: 80.0,
    bevel_wander: 0.0,
    min_area: 90_000.0,
    max_area: 100_000.0,
    layer: 1_000.0,
    min_layer: 0.001,
    max_layer: 1_000.0,
    cap_height: 1_000.0,
    max_reinforcement: 1_000.0,
    max_width: each(none, 1_000.0),
  }

  with_tool(() => { expect run_audited(recipe).exit_code == 0 })
}

test "the audit meets breakpoints of both kinds" with scenarios {
  with_tool(() => {
    expect run_audited(narrow_gap).stdout.contains(" flush\n")
    expect run_audited(thin_plate).stdout.contains(" step\n")
  })
}

// Each of these is a number of thousandths of a millimeter, or hundredths of another unit.
type Plates = Int where 1_000 <= it <= 20_000
type Gaps = Int where 0 <= it <= 12_000
type Heights = Int where 0 <= it <= 4_000
type Bevels = Int where 0 <= it <= 4_000
type Areas = Int where 0 <= it <= 1_500
type Percent = Int where 0 <= it <= 100

// A recipe with each limit given as a step from another, so that the tool accepts all of them.
data AnyRecipe {
  seed: u64,
  thickness: Plates,
  root_face: Percent,
  gap: Gaps,
  gap_wander: Percent,
  bevel: Bevels,
  bevel_wander: Percent,
  least_area: Areas,
  area_spread: Areas,
  least_layer: Heights,
  layer_spreads: (Heights, Heights),
  cap_height: Heights,
  cap_spread: Heights,
}

fn AnyRecipe.recipe(self) -> Recipe {
  (min_area, min_layer) = (300 + @least_area, 500 + @least_layer / 2)
  Recipe {
    seed: @seed,
    length: 700.0,
    spacing: 100.0,
    thickness: F64(@thickness) / 1_000.0,
    root_face: F64(@thickness * @root_face / 100) / 1_000.0,
    gap: F64(@gap) / 1_000.0,
    gap_wander: F64(@gap * @gap_wander / 100) / 1_000.0,
    bevel: F64(@bevel) / 100.0,
    bevel_wander: F64(@bevel * @bevel_wander / 100) / 100.0,
    min_area: F64(min_area) / 100.0,
    max_area: F64(min_area + @area_spread) / 100.0,
    min_layer: F64(min_layer) / 1_000.0,
    layer: F64(min_layer + @layer_spreads.0) / 1_000.0,
    max_layer: F64(min_layer + @layer_spreads.0 + @layer_spreads.1) / 1_000.0,
    cap_height: F64(@cap_height) / 1_000.0,
    max_reinforcement: F64(@cap_height + @cap_spread) / 1_000.0,
  }
}

// The settings that a procedure may add to a recipe, given in the same way.
data AnyProcedure {
  root: ((Areas, Areas), Heights, Heights)?,
  cap_areas: (Areas, Areas)?,
  cap_overlap: Heights,
}

fn area_range(steps: (Areas, Areas)) -> (F64, F64) {
  (F64(300 + steps.0) / 100.0, F64(300 + steps.0 + steps.1) / 100.0)
}

fn AnyProcedure.added_to(self, recipe: Recipe) -> Recipe {
  capped = Recipe {
    ..recipe,
    cap_areas: @cap_areas.map(steps => area_range(steps)),
    cap_overlap: if recipe.cap_height > 0.0 { F64(@cap_overlap) / 1_000.0 } else { 0.0 },
  }

  (areas, least_layer, layer_spread) = @root else return capped
  Recipe {
    ..capped,
    root_areas: area_range(areas),
    root_min_layer: F64(1 + least_layer / 2) / 1_000.0,
    root_max_layer: F64(1 + least_layer / 2 + 3 * layer_spread) / 1_000.0,
  }
}

fn expect_plan_or_refusal(recipe: Recipe) {
  ran = run_audited(recipe)
  if ran.exit_code == 0 {
    expect ran.stderr == ""
  } else {
    expect ran.exit_code == 1 and ran.stderr.starts_with("groovefill: found no plan: ")
    expect ran.stdout == "" and read_file("beads.csv") is none and read_file("plan.svg") is none
    expect ran.stderr.contains("--max-width") == (recipe.max_width is not none)
  }
}

test "any recipe gets a plan that keeps the rules, or a refusal and nothing else" (drawn: AnyRecipe)
    with scenarios {
  with_tool(() => expect_plan_or_refusal(drawn.recipe()))
}

test "any procedure gets a plan that keeps the rules, or a refusal and nothing else" (
  drawn: AnyRecipe,
  procedure: AnyProcedure,
) with scenarios {
  with_tool(() => expect_plan_or_refusal(procedure.added_to(drawn.recipe())))
}

type Widths = Int where 1 <= it <= 15_000

test "any width limit gets a plan that keeps the rules, or a refusal and nothing else" (
  drawn: AnyRecipe,
  procedure: AnyProcedure?,
  width: Widths,
) with scenarios {
  plain = Recipe { ..drawn.recipe(), max_width: F64(width) / 1_000.0 }
  with_tool(() => expect_plan_or_refusal(procedure?.added_to(plain) else plain))
}

// Returns the gap and the bevels at each station, as they're printed.
fn grooves_of(recipe: Recipe) -> List<Text> {
  rows = audit.lines_under(run_audited(recipe).stdout, "Beads per station")
  rows[1..].map(row => row.words().list()[2..5].join(" "))
}

test "the seed picks the seam, and the wavelength stretches it" with scenarios {
  with_tool(() => {
    usual = grooves_of(Recipe {})
    expect grooves_of(Recipe { length: 1_800.0, spacing: 120.0, wavelength: 1_200.0 }) == usual
    expect grooves_of(Recipe { seed: 2 }) != usual
  })
}

test "the drawing has the key sections, or all of them if asked" with scenarios {
  with_tool(() => {
    expect run_command("{square} --spacing 1 --svg key.svg").exit_code == 0
    expect (read_file("key.svg") else "").count("<title>Station ") == 2

    expect run_command("{square} --spacing 1 --svg all.svg --all-sections").exit_code == 0
    drawn = read_file("all.svg") else ""
    expect drawn.count("<title>Station ") == 16
    expect drawn.count("<title>L2: 1 × 20.00 mm², up to 6.500 mm</title>") == 16
  })
}

// Kept so that a seed goes on giving the seam and the plan that people have compared theirs with.
const seed_4: Str = embed "../test/seed-4.txt"

test "a seed always gives the same plan" with scenarios {
  with_tool(() => {
    expect run_command("--seed 4 --length 1000 --spacing 50") == CommandResult { stdout: seed_4 }
  })
}
