// Runs the tool with a root pass, a range for the cap or an overlap.
import server/scenarios { read_file, run_command }
import ./audit
import ./main { expect_report, fixed_layers, run_audited, square, with_tool }
import ./recipes { Recipe }

test "a root pass has its own range" with scenarios {
  arguments = "{fixed_layers} --thickness 10 --root-face 2 --gap 2 --min-area 17 --max-area 22 "
    + "--root-min-area 6 --root-max-area 9"
  expected = """
    Seam 1: 20 mm long in 10 mm plate, root face 2 mm, gap 2 ± 0 mm, bevels 45 ± 0°
    Beads 17 to 22 mm², layers 3 to 3 mm thick (3 preferred), cap 1.5 to 3 mm high
    Root pass 6 to 9 mm², 3 to 3 mm thick

    Beads per station (L1 is the root layer, and * marks a breakpoint)
    station   at mm  gap mm  left °  right °  L1   L2   L3   L4   beads  least mm²  most mm²  cap mm
          0   0.000   2.000   45.00    45.00   1    1    2    3       7       7.00     21.00   2.000
          1  20.000   2.000   45.00    45.00   1    1    2    3       7       7.00     21.00   2.000

    Breakpoints
    None: each layer keeps its count.

    """
  expect_report(arguments, expected)
}

test "a root pass goes through a closed root face that's thicker than a layer" with scenarios {
  arguments = "{fixed_layers} --thickness 14 --root-face 7 --gap 0 --min-area 19 --max-area 28 "
    + "--root-min-area 8 --root-max-area 12 --root-min-layer 10 --root-max-layer 10"
  expected = """
    Seam 1: 20 mm long in 14 mm plate, root face 7 mm, gap 0 ± 0 mm, bevels 45 ± 0°
    Beads 19 to 28 mm², layers 3 to 3 mm thick (3 preferred), cap 1.5 to 3 mm high
    Root pass 8 to 12 mm², 10 to 10 mm thick

    Beads per station (L1 is the root layer, and * marks a breakpoint)
    station   at mm  gap mm  left °  right °  L1   L2   L3   beads  least mm²  most mm²  cap mm
          0   0.000   0.000   45.00    45.00   1    1    2       4       9.00     27.00   2.000
          1  20.000   0.000   45.00    45.00   1    1    2       4       9.00     27.00   2.000

    Breakpoints
    None: each layer keeps its count.

    """
  expect_report(arguments, expected)
}

test "a root pass gives a plan to a gap that's too narrow for the other beads" with scenarios {
  narrow = Recipe { length: 2_000.0, gap: 2.0 }
  with_tool(() => {
    expect run_audited(narrow).exit_code == 1
    expect run_audited(Recipe { ..narrow, root_areas: (6.0, 9.0) }).exit_code == 0
  })
}

test "a refusal says root pass just if no root bead fits at its place" with scenarios {
  with_tool(() => {
    // The root face is higher than the thickest root pass.
    ran = run_command("--root-face 4 --root-min-area 5 --root-max-area 30 --root-max-layer 3.5")
    expect ran.exit_code == 1 and ran.stdout == ""
    expect ran.stderr.contains("found no plan: no bead fits as the root pass at 0 mm along")

    // The gap is 5.021 mm at the first station and 3.711 mm at the second.
    wandering = "--seed 7 --spacing 100 --gap-wander 1.5 --root-face 3 --root-max-layer 3"
    expect run_command("{wandering} --root-min-area 12 --root-max-area 17").stderr
      .contains("root pass at 100 mm along the seam")

    // A root fits at the first station, but nothing else does.
    stuck =
      run_command("{wandering} --root-min-area 12 --root-max-area 17 --min-area 500 --max-area 600")
    expect stuck.stderr.contains(" at 0 mm along") and not stuck.stderr.contains("root pass")

    // One bead would fill this groove, but a root pass can't be the final layer.
    ran_alone = run_command("{square} --root-min-area 39 --root-max-area 45 --root-max-layer 8")
    expect ran_alone.exit_code == 1 and not ran_alone.stderr.contains("root pass")
  })
}

test "a weld of one layer is all cap, and keeps to the cap's range" with scenarios {
  arguments = "{fixed_layers} --thickness 3 --root-face 0 --gap 4 --cap-height 0 "
    + "--max-reinforcement 0 --min-area 90 --max-area 99 --cap-min-area 6 --cap-max-area 8"
  expected = """
    Seam 1: 20 mm long in 3 mm plate, root face 0 mm, gap 4 ± 0 mm, bevels 45 ± 0°
    Beads 90 to 99 mm², layers 3 to 3 mm thick (3 preferred), cap 0 to 0 mm high
    Cap beads 6 to 8 mm², overlap 0 mm

    Beads per station (L1 is the root layer, and * marks a breakpoint)
    station   at mm  gap mm  left °  right °  L1   beads  least mm²  most mm²  cap mm
          0   0.000   4.000   45.00    45.00   3       3       7.00      7.00   0.000
          1  20.000   4.000   45.00    45.00   3       3       7.00      7.00   0.000

    Breakpoints
    None: each layer keeps its count.

    """
  expect_report(arguments, expected)
}

test "a cap with its own range keeps to it, and its breakpoints are judged by it" with scenarios {
  with_tool(() => {
    // The other layers' range would make every one of the cap's breakpoints a step.
    report = run_audited(Recipe { cap_areas: (5.0, 6.0) }).stdout
    points = audit.lines_under(report, "Breakpoints").filter(row => row.starts_with("L9 "))
    expect points.size > 0 and points.all(row => row.ends_with(" flush"))

    // A weld of one layer is all cap, so it doesn't matter that no other bead would fit.
    single = Recipe { thickness: 2.0, gap: 5.0, gap_wander: 0.5, min_area: 90.0, max_area: 90.0 }
    expect run_audited(Recipe { ..single, cap_areas: (6.0, 9.0) }).exit_code == 0
  })
}

test "a cap's breakpoint is a step by the cap's own range" with scenarios {
  arguments = "--seed 7 --length 300 --spacing 100 --thickness 6 --root-face 3 --gap 4 "
    + "--gap-wander 1.5 --bevel 45 --bevel-wander 0 --layer 4.5 --min-layer 4.5 "
    + "--max-layer 4.5 --min-area 5 --max-area 40 --root-min-area 7 --root-max-area 17 "
    + "--root-min-layer 2 --root-max-layer 3 --cap-min-area 10 --cap-max-area 13.3"
  expected = """
    Seam 7: 300 mm long in 6 mm plate, root face 3 mm, gap 4 ± 1.5 mm, bevels 45 ± 0°
    Beads 5 to 40 mm², layers 4.5 to 4.5 mm thick (4.5 preferred), cap 1.5 to 3 mm high
    Root pass 7 to 17 mm², 2 to 3 mm thick
    Cap beads 10 to 13.3 mm², overlap 0 mm

    Beads per station (L1 is the root layer, and * marks a breakpoint)
    station    at mm  gap mm  left °  right °  L1   L2   beads  least mm²  most mm²  cap mm
          0    0.000   5.021   45.00    45.00   1    4       5      10.15     15.06   1.500
          1  100.000   3.711   45.00    45.00   1    3*      4      11.13     11.57   1.500
          2  200.000   2.829   45.00    45.00   1    3       4       8.49     10.24   1.500
          3  300.000   3.108   45.00    45.00   1    3       4       9.32     10.66   1.500

    Breakpoints
    layer  station    at mm  from  to  surface
       L2        1  100.000     4   3     step

    """
  expect_report(arguments, expected)
}

test "a cap has its own range and an overlap" with scenarios {
  arguments = "{fixed_layers} --thickness 10 --root-face 2 --gap 2 --min-area 17 --max-area 22 "
    + "--root-min-area 6 --root-max-area 9 --cap-min-area 11 --cap-max-area 13 "
    + "--cap-overlap 1.5"
  expected = """
    Seam 1: 20 mm long in 10 mm plate, root face 2 mm, gap 2 ± 0 mm, bevels 45 ± 0°
    Beads 17 to 22 mm², layers 3 to 3 mm thick (3 preferred), cap 1.5 to 3 mm high
    Root pass 6 to 9 mm², 3 to 3 mm thick
    Cap beads 11 to 13 mm², overlap 1.5 mm

    Beads per station (L1 is the root layer, and * marks a breakpoint)
    station   at mm  gap mm  left °  right °  L1   L2   L3   L4   beads  least mm²  most mm²  cap mm
          0   0.000   2.000   45.00    45.00   1    1    2    5       9       7.00     21.00   2.000
          1  20.000   2.000   45.00    45.00   1    1    2    5       9       7.00     21.00   2.000

    Breakpoints
    None: each layer keeps its count.

    """
  expect_report(arguments, expected)
}

test "an overlap alone keeps the cap to the usual range" with scenarios {
  arguments = "{fixed_layers} --thickness 6 --root-face 0 --gap 3 --min-area 13 --max-area 19 "
    + "--cap-overlap 3.5"
  expected = """
    Seam 1: 20 mm long in 6 mm plate, root face 0 mm, gap 3 ± 0 mm, bevels 45 ± 0°
    Beads 13 to 19 mm², layers 3 to 3 mm thick (3 preferred), cap 1.5 to 3 mm high
    Cap beads 13 to 19 mm², overlap 3.5 mm

    Beads per station (L1 is the root layer, and * marks a breakpoint)
    station   at mm  gap mm  left °  right °  L1   L2   L3   beads  least mm²  most mm²  cap mm
          0   0.000   3.000   45.00    45.00   1    2    4       7      16.50     18.00   3.000
          1  20.000   3.000   45.00    45.00   1    2    4       7      16.50     18.00   3.000

    Breakpoints
    None: each layer keeps its count.

    """
  expect_report(arguments, expected)
}

test "an overlap is refused if the layer under the cap would pass the surface" with scenarios {
  // Four layers end in the cap, but the third ends 1 mm above the plate.
  arguments = "{fixed_layers} --thickness 8 --root-face 2 --gap 3 --min-area 8 --max-area 40 "
    + "--cap-height 3 --max-reinforcement 4"
  with_tool(() => {
    expect run_command(arguments).exit_code == 0

    ran = run_command("{arguments} --cap-overlap 1")
    expect ran.exit_code == 1 and ran.stdout == ""
    expect ran.stderr.contains("found no plan") and ran.stderr.contains("--cap-overlap")
  })
}

test "the cap's count times the overlap may be the mouth's width, but no more" with scenarios {
  // The mouth is 6 mm wide, and the cap needs two beads.
  recipe =
    "{square} --min-area 30 --max-area 31 --cap-min-area 10 --cap-max-area 16 --csv beads.csv"
  with_tool(() => {
    refused = run_command("{recipe} --cap-overlap 3.001")
    expect refused.exit_code == 1 and refused.stderr.contains(" at 0 mm along the seam")

    expect run_command("{recipe} --cap-overlap 3").exit_code == 0

    // The cap starts just at the surface, so only its top corners include the overlap.
    expect (read_file("beads.csv") else "").lines()[2..4] == [
      "0,0.000,6.000,0.00,0.00,2,2,1,10.00,5.000,-3.000,0.000,6.667,-6.000,0.000",
      "0,0.000,6.000,0.00,0.00,2,2,2,10.00,5.000,0.000,3.000,6.667,0.000,6.000",
    ]
  })
}

test "an overlap of 0 changes nothing, even if the cap has no height" with scenarios {
  with_tool(() => {
    plain = run_command("--cap-height 0")
    expect plain.exit_code == 0 and run_command("--cap-height 0 --cap-overlap 0") == plain
  })
}

test "the largest overlap that's allowed keeps the rules" with scenarios {
  recipe = Recipe {
    length: 120.0,
    thickness: 1_000.0,
    root_face: 0.0,
    gap: 1_000.0,
    gap_wander: 0.0,
    bevel: 80.0,
    bevel_wander: 0.0,
    min_area: 90_000.0,
    max_area: 100_000.0,
    layer: 1_000.0,
    max_layer: 1_000.0,
    cap_height: 50.0,
    max_reinforcement: 1_000.0,
    root_areas: (0.01, 100_000.0),
    cap_areas: (0.01, 100_000.0),
    cap_overlap: 1_000.0,
  }

  with_tool(() => { expect run_audited(recipe).exit_code == 0 })
}

test "the README's procedure keeps the rules, and has no steps" with scenarios {
  recipe = Recipe {
    seed: each(1, 2, 3),
    thickness: 20.0,
    gap: 3.0,
    gap_wander: 1.0,
    bevel: 30.0,
    root_areas: (7.0, 12.0),
    root_min_layer: 2.0,
    root_max_layer: 3.5,
    cap_areas: (11.0, 14.0),
    cap_overlap: 1.5,
  }

  with_tool(() => {
    ran = run_audited(recipe)
    expect ran.exit_code == 0 and not ran.stdout.contains(" step\n")
  })
}
