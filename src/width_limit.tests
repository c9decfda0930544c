// Runs the tool with --max-width.
import server/scenarios { CommandResult, run_command }
import ./audit
import ./main { expect_report, fixed_layers, run_audited, square, with_tool }
import ./recipes { Recipe }

test "a layer gains beads where they'd be too wide" with scenarios {
  arguments = "{fixed_layers} --thickness 10 --root-face 2 --gap 4 --min-area 12 --max-area 28 "
    + "--max-width 6.5"
  expected = """
    Seam 1: 20 mm long in 10 mm plate, root face 2 mm, gap 4 ± 0 mm, bevels 45 ± 0°
    Beads 12 to 28 mm², layers 3 to 3 mm thick (3 preferred), cap 1.5 to 3 mm high
    Beads at most 6.5 mm wide

    Beads per station (L1 is the root layer, and * marks a breakpoint)
    station   at mm  gap mm  left °  right °  L1   L2   L3   L4   beads  least mm²  most mm²  cap mm
          0   0.000   4.000   45.00    45.00   1    2    3    4      10      13.00     15.00   2.000
          1  20.000   4.000   45.00    45.00   1    2    3    4      10      13.00     15.00   2.000

    Breakpoints
    None: each layer keeps its count.

    """
  expect_report(arguments, expected)
}

test "a bead may be exactly as wide as the limit" with scenarios {
  arguments = "{fixed_layers} --thickness 10 --root-face 0 --gap 4 --min-area 18 --max-area 38 "
    + "--max-width 10"
  expected = """
    Seam 1: 20 mm long in 10 mm plate, root face 0 mm, gap 4 ± 0 mm, bevels 45 ± 0°
    Beads 18 to 38 mm², layers 3 to 3 mm thick (3 preferred), cap 1.5 to 3 mm high
    Beads at most 10 mm wide

    Beads per station (L1 is the root layer, and * marks a breakpoint)
    station   at mm  gap mm  left °  right °  L1   L2   L3   L4   beads  least mm²  most mm²  cap mm
          0   0.000   4.000   45.00    45.00   1    2    3    3       9      19.00     23.67   2.000
          1  20.000   4.000   45.00    45.00   1    2    3    3       9      19.00     23.67   2.000

    Breakpoints
    None: each layer keeps its count.

    """
  expect_report(arguments, expected)
}

test "a cap's width includes its overlap" with scenarios {
  arguments = "{fixed_layers} --thickness 7 --root-face 1 --gap 4 --min-area 15 --max-area 32 "
    + "--cap-overlap 1.5 --max-width 9"
  expected = """
    Seam 1: 20 mm long in 7 mm plate, root face 1 mm, gap 4 ± 0 mm, bevels 45 ± 0°
    Beads 15 to 32 mm², layers 3 to 3 mm thick (3 preferred), cap 1.5 to 3 mm high
    Cap beads 15 to 32 mm², overlap 1.5 mm
    Beads at most 9 mm wide

    Beads per station (L1 is the root layer, and * marks a breakpoint)
    station   at mm  gap mm  left °  right °  L1   L2   L3   beads  least mm²  most mm²  cap mm
          0   0.000   4.000   45.00    45.00   1    2    3       6      16.00     17.67   2.000
          1  20.000   4.000   45.00    45.00   1    2    3       6      16.00     17.67   2.000

    Breakpoints
    None: each layer keeps its count.

    """
  expect_report(arguments, expected)
}

test "a width limit works with a root pass, a cap range and an overlap" with scenarios {
  arguments = "{fixed_layers} --thickness 10 --root-face 2 --gap 2 --min-area 10 --max-area 30 "
    + "--root-min-area 6 --root-max-area 12 --cap-min-area 13 --cap-max-area 24 "
    + "--cap-overlap 2 --max-width 6.5"
  expected = """
    Seam 1: 20 mm long in 10 mm plate, root face 2 mm, gap 2 ± 0 mm, bevels 45 ± 0°
    Beads 10 to 30 mm², layers 3 to 3 mm thick (3 preferred), cap 1.5 to 3 mm high
    Root pass 6 to 12 mm², 3 to 3 mm thick
    Cap beads 13 to 24 mm², overlap 2 mm
    Beads at most 6.5 mm wide

    Beads per station (L1 is the root layer, and * marks a breakpoint)
    station   at mm  gap mm  left °  right °  L1   L2   L3   L4   beads  least mm²  most mm²  cap mm
          0   0.000   2.000   45.00    45.00   1    2    3    4      10       7.00     15.25   2.000
          1  20.000   2.000   45.00    45.00   1    2    3    4      10       7.00     15.25   2.000

    Breakpoints
    None: each layer keeps its count.

    """
  expect_report(arguments, expected)
}

test "the README's 40 mm plate at 12 mm, and the default at 8 mm, only have steps that they need"
    with scenarios {
  usual = Recipe { seed: each(1, 2, 3), length: 2_000.0, spacing: 20.0 }
  recipe = each(
    Recipe { ..usual, max_width: 8.0 },
    Recipe {
      ..usual,
      thickness: 40.0,
      bevel: 20.0,
      gap: 5.0,
      min_area: 25.0,
      max_area: 35.0,
      max_width: 12.0,
    },
  )

  // In eight layers, this seam starts with no room for a fourth cap bead, and soon needs one.
  needed: List<Text> = if recipe.seed == 2 and recipe.max_width == 8.0 {
    ["L8 7 140.000 3 4 step"]
  } else {
    []
  }

  with_tool(() => {
    ran = run_audited(recipe)
    expect ran.exit_code == 0
    expect audit.lines_under(ran.stdout, "Breakpoints").filter(row => row.ends_with(" step"))
      == needed
  })
}

test "a width limit that the plan just meets leaves it as it was" with scenarios {
  arguments = "--seed 27 --length 400 --spacing 100 --thickness 12 --gap 5 --max-width 8.007"
  expected = """
    Seam 27: 400 mm long in 12 mm plate, root face 1.5 mm, gap 5 ± 2 mm, bevels 25 ± 5°
    Beads 16 to 22 mm², layers 1.5 to 6.5 mm thick (3 preferred), cap 1.5 to 3 mm high
    Beads at most 8.007 mm wide

    Beads per station (L1 is the root layer, and * marks a breakpoint)
    station    at mm  gap mm  left °  right °  L1   L2   L3   L4   beads  least mm²  most mm²  cap mm
          0    0.000   6.241   25.03    27.93   1    2    2    3       8      16.00     21.99   1.527
          1  100.000   5.558   26.06    28.36   1    2    2    3       8      16.00     20.84   1.591
          2  200.000   5.238   28.80    26.71   1    2    2    3       8      16.00     19.82   1.605
          3  300.000   4.499   28.56    25.77   1    2    2    3       8      16.01     18.41   1.803
          4  400.000   3.578   27.94    26.39   1    2    2    3       8      16.00     16.18   2.009

    Breakpoints
    None: each layer keeps its count.

    """
  expect_report(arguments, expected)
}

test "a width limit that the plan meets adds no step" with scenarios {
  arguments = "--seed 88 --thickness 12 --gap 5"
  with_tool(() => {
    (plain, limited) = (run_command(arguments), run_command("{arguments} --max-width 11"))
    expect plain.exit_code == 0 and not plain.stdout.contains(" step\n")
    expect limited.stdout == plain.stdout.replace("high\n", "high\nBeads at most 11 mm wide\n")
  })
}

test "the largest width limit leaves a plan as it was" with scenarios {
  arguments = "{fixed_layers} --thickness 10 --root-face 2 --gap 2 --min-area 17 --max-area 22 "
    + "--root-min-area 6 --root-max-area 9 --max-width 1000"
  expected = """
    Seam 1: 20 mm long in 10 mm plate, root face 2 mm, gap 2 ± 0 mm, bevels 45 ± 0°
    Beads 17 to 22 mm², layers 3 to 3 mm thick (3 preferred), cap 1.5 to 3 mm high
    Root pass 6 to 9 mm², 3 to 3 mm thick
    Beads at most 1000 mm wide

    Beads per station (L1 is the root layer, and * marks a breakpoint)
    station   at mm  gap mm  left °  right °  L1   L2   L3   L4   beads  least mm²  most mm²  cap mm
          0   0.000   2.000   45.00    45.00   1    1    2    3       7       7.00     21.00   2.000
          1  20.000   2.000   45.00    45.00   1    1    2    3       7       7.00     21.00   2.000

    Breakpoints
    None: each layer keeps its count.

    """
  expect_report(arguments, expected)
}

test "a groove whose beads can't be narrow enough is refused" with scenarios {
  with_tool(() => {
    // The groove is 6 mm wide, and two beads side by side would be over 5.3 mm high.
    two_layers = "{square} --max-layer 5"
    expect run_command("{two_layers} --max-width 6").exit_code == 0
    expect run_command("{two_layers} --max-width 5.999") == CommandResult {
      exit_code: 1,
      stderr: "groovefill: found no plan: no layers of whole beads fill the groove at 0 mm along "
        + "the seam. Try a wider range of areas, smaller beads or a wider range of layer "
        + "thickness, or a larger --max-width\n",
    }
  })
}

test "a root pass that would be too wide is refused, and not split" with scenarios {
  // The gap is widest at the first station, where it's 5.690 mm.
  recipe = "--seed 109 --length 300 --spacing 100 --thickness 12 --root-face 3 --gap 5 "
    + "--gap-wander 1.5 --min-area 5 --root-min-area 5 --root-max-area 30"
  with_tool(() => {
    expect run_command("{recipe} --max-width 5.69").exit_code == 0

    ran = run_command("{recipe} --max-width 5.689")
    expect ran.exit_code == 1 and ran.stderr.contains("root pass at 0 mm along the seam")
  })
}

test "a cap doesn't get more beads than its overlap allows, to keep them narrow" with scenarios {
  // The mouth is 6 mm wide and the cap 12 mm, in two beads at most.
  recipe = "{square} --min-area 3 --max-area 40 --cap-overlap 3"
  with_tool(() => {
    expect run_command("{recipe} --max-width 6").exit_code == 0
    expect run_command("{recipe} --max-width 5.999").exit_code == 1
  })
}

test "neither a root pass nor an overlap gives way to the width limit" with scenarios {
  (arguments, reason) = each(
    ("--gap 6 --gap-wander 0 --root-min-area 7 --root-max-area 30", "root pass"),
    (
      "{fixed_layers} --thickness 6 --root-face 0 --gap 3 --min-area 8 --max-area 19 "
        + "--cap-min-area 13 --cap-max-area 19 --cap-overlap 3.5",
      "--max-width",
    ),
  )

  with_tool(() => {
    ran = run_command("{arguments} --max-width 5")
    expect ran.exit_code == 1 and ran.stdout == "" and ran.stderr.contains(reason)
  })
}
