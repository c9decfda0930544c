// Audits the tool's output for generated recipes.
import server/scenarios { read_file }
import ./main { run_audited, with_tool }
import ./recipes { Recipe }

type PlateMm = Int where 8 <= it <= 30
type RootFaceMm = Int where 0 <= it <= 3
type BevelDegrees = Int where 15 <= it <= 45
type LeastAreaMm2 = Int where 8 <= it <= 16
type AreaSpreadMm2 = Int where 5 <= it <= 20

test "the output of any workable recipe keeps the spec's rules" (
  seed: u64,
  plate: PlateMm,
  root_face: RootFaceMm,
  bevel: BevelDegrees,
  least: LeastAreaMm2,
  spread: AreaSpreadMm2,
) with scenarios {
  recipe = Recipe {
    seed,
    thickness: F64(plate),
    root_face: F64(root_face),
    bevel: F64(bevel),
    min_area: F64(least),
    max_area: F64(least + spread),
    max_layer: 8.0,
  }

  with_tool(() => { expect run_audited(recipe).exit_code == 0 })
}

type PlateMicrometers = Int where 1_000 <= it <= 20_000
type GapMicrometers = Int where 0 <= it <= 12_000
type HeightMicrometers = Int where 0 <= it <= 4_000
type BevelHundredths = Int where 0 <= it <= 4_000  // Of a degree.
type AreaHundredths = Int where 0 <= it <= 1_500   // Of a mm².
type Percent = Int where 0 <= it <= 100

// A recipe with each limit given as a step from another, so that the tool accepts all of them.
data AnyRecipe {
  seed: u64,
  thickness: PlateMicrometers,
  root_face: Percent,
  gap: GapMicrometers,
  gap_wander: Percent,
  bevel: BevelHundredths,
  bevel_wander: Percent,
  least_area: AreaHundredths,
  area_spread: AreaHundredths,
  least_layer: HeightMicrometers,
  layer_spreads: (HeightMicrometers, HeightMicrometers),
  cap_height: HeightMicrometers,
  cap_spread: HeightMicrometers,
}

fn AnyRecipe.recipe(self) -> Recipe {
  (min_area, min_layer) = (300 + @least_area, 500 + @least_layer / 2)
  Recipe {
    seed: @seed,
    length: 700.0,
    spacing: 100.0,
    thickness: F64(@thickness) / 1_000.0,
    root_face: F64(@thickness * @root_face / 100) / 1_000.0,
    gap: F64(@gap) / 1_000.0,
    gap_wander: F64(@gap * @gap_wander / 100) / 1_000.0,
    bevel: F64(@bevel) / 100.0,
    bevel_wander: F64(@bevel * @bevel_wander / 100) / 100.0,
    min_area: F64(min_area) / 100.0,
    max_area: F64(min_area + @area_spread) / 100.0,
    min_layer: F64(min_layer) / 1_000.0,
    layer: F64(min_layer + @layer_spreads.0) / 1_000.0,
    max_layer: F64(min_layer + @layer_spreads.0 + @layer_spreads.1) / 1_000.0,
    cap_height: F64(@cap_height) / 1_000.0,
    max_reinforcement: F64(@cap_height + @cap_spread) / 1_000.0,
  }
}

// The settings that a procedure may add to a recipe, given in the same way.
data AnyProcedure {
  root: ((AreaHundredths, AreaHundredths), HeightMicrometers, HeightMicrometers)?,
  cap_areas: (AreaHundredths, AreaHundredths)?,
  cap_overlap: HeightMicrometers,
}

fn area_range(steps: (AreaHundredths, AreaHundredths)) -> (F64, F64) {
  (F64(300 + steps.0) / 100.0, F64(300 + steps.0 + steps.1) / 100.0)
}

fn AnyProcedure.added_to(self, recipe: Recipe) -> Recipe {
  capped = Recipe {
    ..recipe,
    cap_areas: @cap_areas.map(steps => area_range(steps)),
    cap_overlap: if recipe.cap_height > 0.0 { F64(@cap_overlap) / 1_000.0 } else { 0.0 },
  }

  (areas, least_layer, layer_spread) = @root else return capped
  Recipe {
    ..capped,
    root_areas: area_range(areas),
    root_min_layer: F64(1 + least_layer / 2) / 1_000.0,
    root_max_layer: F64(1 + least_layer / 2 + 3 * layer_spread) / 1_000.0,
  }
}

fn expect_plan_or_refusal(recipe: Recipe) {
  ran = run_audited(recipe)
  if ran.exit_code == 0 {
    expect ran.stderr == ""
  } else {
    expect ran.exit_code == 1 and ran.stderr.starts_with("groovefill: found no plan: ")
    expect ran.stdout == "" and read_file("beads.csv") is none and read_file("plan.svg") is none
    expect ran.stderr.contains("--max-width") == (recipe.max_width is not none)
  }
}

test "any recipe gets a plan that keeps the rules, or a refusal and nothing else" (drawn: AnyRecipe)
    with scenarios {
  with_tool(() => expect_plan_or_refusal(drawn.recipe()))
}

test "any procedure gets a plan that keeps the rules, or a refusal and nothing else" (
  drawn: AnyRecipe,
  procedure: AnyProcedure,
) with scenarios {
  with_tool(() => expect_plan_or_refusal(procedure.added_to(drawn.recipe())))
}

type WidthMicrometers = Int where 1 <= it <= 15_000

test "any width limit gets a plan that keeps the rules, or a refusal and nothing else" (
  drawn: AnyRecipe,
  procedure: AnyProcedure?,
  width: WidthMicrometers,
) with scenarios {
  plain = Recipe { ..drawn.recipe(), max_width: F64(width) / 1_000.0 }
  with_tool(() => expect_plan_or_refusal(procedure?.added_to(plain) else plain))
}
