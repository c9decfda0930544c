// Where the CSV and the SVG go, and what happens if they can't. The file that the table goes to can
// only be tried with the built program, in test/run.sh.
import server/scenarios { CommandResult, read_file, run_command, start_command, write_file }
import ./main { expect_report, fixed_layers, square, with_tool }

test "a CSV that's sent to standard output comes before the table" with scenarios {
  arguments = "{fixed_layers} --thickness 4 --root-face 0 --gap 4 --csv /dev/stdout"
  expected = """
    station,position_mm,gap_mm,left_bevel_deg,right_bevel_deg,layer,beads_in_layer,bead,area_mm2,bottom_mm,bottom_left_mm,bottom_right_mm,top_mm,top_left_mm,top_right_mm
    0,0.000,4.000,45.00,45.00,1,1,1,21.00,0.000,-2.000,2.000,3.000,-5.000,5.000
    0,0.000,4.000,45.00,45.00,2,2,1,17.50,3.000,-5.000,0.000,6.000,-6.000,0.000
    0,0.000,4.000,45.00,45.00,2,2,2,17.50,3.000,0.000,5.000,6.000,0.000,6.000
    1,20.000,4.000,45.00,45.00,1,1,1,21.00,0.000,-2.000,2.000,3.000,-5.000,5.000
    1,20.000,4.000,45.00,45.00,2,2,1,17.50,3.000,-5.000,0.000,6.000,-6.000,0.000
    1,20.000,4.000,45.00,45.00,2,2,2,17.50,3.000,0.000,5.000,6.000,0.000,6.000
    Seam 1: 20 mm long in 4 mm plate, root face 0 mm, gap 4 ± 0 mm, bevels 45 ± 0°
    Beads 16 to 22 mm², layers 3 to 3 mm thick (3 preferred), cap 1.5 to 3 mm high

    Beads per station (L1 is the root layer, and * marks a breakpoint)
    station   at mm  gap mm  left °  right °  L1   L2   beads  least mm²  most mm²  cap mm
          0   0.000   4.000   45.00    45.00   1    2       3      17.50     21.00   2.000
          1  20.000   4.000   45.00    45.00   1    2       3      17.50     21.00   2.000

    Breakpoints
    None: each layer keeps its count.

    """
  expect_report(arguments, expected)
}

test "the drawing doesn't replace the CSV" with scenarios {
  with_tool(() => {
    ran = run_command("{square} --csv out --svg ./out")
    expect ran.exit_code == 2 and ran.stderr.contains("--csv and --svg are the same file")
    expect (read_file("out") else "").starts_with("station,")
  })
}

test "a new file that's named for both outputs ends up holding the CSV" with scenarios {
  with_tool(() => {
    ran = run_command("--csv plan.out --svg plan.out")
    expect ran.exit_code == 2 and ran.stdout == "" and ran.stderr.contains("same file")

    expect run_command("--csv beads.csv").exit_code == 0
    expect read_file("plan.out") == read_file("beads.csv")
  })
}

test "a file that's named for both outputs is left as it was" with scenarios {
  with_tool(() => {
    write_file("out", "last week's drawing")
    ran = run_command("{square} --csv out --svg {each("out", "./out")}")
    expect ran.exit_code == 2 and ran.stderr.contains("--csv and --svg are the same file")
    expect ran.stdout == "" and read_file("out") == "last week's drawing"
  })
}

test "a file that can't be saved is reported" with scenarios {
  with_tool(() => {
    expect run_command("--csv missing/beads.csv") == CommandResult {
      exit_code: 3,
      stderr: "groovefill: \"missing/beads.csv\": no such file or folder\n",
    }
  })
}

test "a reader that goes away ends the tool with 141" with scenarios {
  with_tool(() => {
    process = start_command("")
    process.close_output()
    expect process.wait_for_exit(1m) == 141
  })
}
