// Which breakpoints the tool calls flush, and which steps. smoothness.tests looks for jumps in many
// more seams.
import server/scenarios { run_command }
import ./audit
import ./main { changing_cap, expect_report, run_audited, with_tool }
import ./recipes { Recipe }

test "the first layer's breakpoint is a step if the old count would be out of range"
    with scenarios {
  arguments = "--seed 73 --length 250 --spacing 100 --thickness 4.5 --root-face 1 --gap 7 "
    + "--bevel 40 --min-layer 3 --max-layer 3 --min-area 15 --max-area 29"
  expected = """
    Seam 73: 250 mm long in 4.5 mm plate, root face 1 mm, gap 7 ± 2 mm, bevels 40 ± 5°
    Beads 15 to 29 mm², layers 3 to 3 mm thick (3 preferred), cap 1.5 to 3 mm high

    Beads per station (L1 is the root layer, and * marks a breakpoint)
    station    at mm  gap mm  left °  right °  L1   L2   beads  least mm²  most mm²  cap mm
          0    0.000   8.813   43.13    42.79   2    2       4      15.08     21.95   1.500
          1  100.000   8.130   41.89    42.93   1*   2       3      20.76     28.04   1.500
          2  200.000   8.032   40.10    39.88   1    2       3      19.91     27.45   1.500
          3  250.000   8.305   39.39    37.65   1    2       3      19.92     28.10   1.500

    Breakpoints
    layer  station    at mm  from  to  surface
       L1        1  100.000     2   1     step

    """
  expect_report(arguments, expected)
}

// The width calls for a second bead at the last station, which raises the cap to 2.303 mm.
const rising_cap = "--seed 26 --length 50 --spacing 50 --thickness 3 --root-face 3 --gap 5 "
  + "--bevel 0 --bevel-wander 0 --min-area 13 --max-area 28 --layer 4.5 --min-layer 4 "
  + "--max-width 4.5"

test "a breakpoint is a step if its top moves by more than 0.7 mm in 50 mm" with scenarios {
  expected = """
    Seam 26: 50 mm long in 3 mm plate, root face 3 mm, gap 5 ± 2 mm, bevels 0 ± 0°
    Beads 13 to 28 mm², layers 4 to 6.5 mm thick (4.5 preferred), cap 1.602 to 3 mm high
    Beads at most 4.5 mm wide

    Beads per station (L1 is the root layer, and * marks a breakpoint)
    station   at mm  gap mm  left °  right °  L1   beads  least mm²  most mm²  cap mm
          0   0.000   3.901    0.00     0.00   1       1      17.95     17.95   1.602
          1  50.000   4.903    0.00     0.00   2*      2      13.00     13.00   2.303

    Breakpoints
    layer  station   at mm  from  to  surface
       L1        1  50.000     1   2     step

    """
  expect_report("{rising_cap} --cap-height 1.602", expected)
}

test "a breakpoint is flush if its top moves by just 0.7 mm in 50 mm" with scenarios {
  expected = """
    Seam 26: 50 mm long in 3 mm plate, root face 3 mm, gap 5 ± 2 mm, bevels 0 ± 0°
    Beads 13 to 28 mm², layers 4 to 6.5 mm thick (4.5 preferred), cap 1.603 to 3 mm high
    Beads at most 4.5 mm wide

    Beads per station (L1 is the root layer, and * marks a breakpoint)
    station   at mm  gap mm  left °  right °  L1   beads  least mm²  most mm²  cap mm
          0   0.000   3.901    0.00     0.00   1       1      17.96     17.96   1.603
          1  50.000   4.903    0.00     0.00   2*      2      13.00     13.00   2.303

    Breakpoints
    layer  station   at mm  from  to  surface
       L1        1  50.000     1   2    flush

    """
  expect_report("{rising_cap} --cap-height 1.603", expected)
}

test "a breakpoint is flush if its top stays put, though the old count would be too wide"
    with scenarios {
  expected = """
    Seam 109: 300 mm long in 4.5 mm plate, root face 1.5 mm, gap 5 ± 1.5 mm, bevels 45 ± 0°
    Beads 16 to 36 mm², layers 3 to 3 mm thick (3 preferred), cap 1.5 to 3 mm high
    Beads at most 11 mm wide

    Beads per station (L1 is the root layer, and * marks a breakpoint)
    station    at mm  gap mm  left °  right °  L1   L2   beads  least mm²  most mm²  cap mm
          0    0.000   5.690   45.00    45.00   1    2       3      16.41     19.32   1.500
          1  100.000   4.934   45.00    45.00   1    1*      2      17.05     30.55   1.500
          2  200.000   4.938   45.00    45.00   1    1       2      17.06     30.56   1.500
          3  300.000   5.496   45.00    45.00   1    2*      3      16.12     18.74   1.500

    Breakpoints
    layer  station    at mm  from  to  surface
       L2        1  100.000     2   1     step
       L2        3  300.000     1   2    flush

    """
  expect_report(changing_cap, expected)
}

test "the cap doesn't jump to make a breakpoint flush" with scenarios {
  arguments = each(
    "--seed 239 --thickness 15 --min-area 15 --max-area 20",
    "--seed 21 --max-width 8",
    "--seed 39 --thickness 6 --min-area 15 --max-area 30",
  )

  with_tool(() => {
    rows = audit.lines_under(run_command("{arguments} --spacing 1").stdout, "Beads per station")
    caps = rows[1..].map(row => row.words().last()?.to_float() else panic("a row ends in a height"))
    for station in 1..caps.size { expect (caps[station] - caps[station - 1]).abs() < 0.1 }
  })
}

test "another --layer may avoid a step" with scenarios {
  recipe = Recipe { seed: 2, length: 2_000.0, spacing: 20.0, max_width: 8.0, layer: 3.8 }
  with_tool(() => {
    ran = run_audited(recipe)
    expect ran.exit_code == 0 and not ran.stdout.contains(" step\n")
  })
}
