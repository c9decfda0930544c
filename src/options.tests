// The options that are refused, and how the others show in the heading.
import server/scenarios { CommandResult, run_command }
import ./main { changing_cap, with_tool }

// Each has the arguments, and a part of the message that they get.
const bad_options: List<(Text, Text)> = [
  ("--spacing 0", "--spacing: must be above 0"),
  ("--gap -1", "--gap: must be from 0 to 1000"),
  ("--root-face 26", "--root-face is above --thickness"),
  ("--gap 1", "--gap-wander is above --gap"),
  ("--gap 1000", "--gap and --gap-wander add up to more than 1000"),
  ("--bevel 3", "--bevel-wander is above --bevel"),
  ("--bevel 79", "--bevel and --bevel-wander add up to more than 80"),
  ("--min-area 0", "--min-area: must be above 0"),
  ("--min-area 23", "--min-area is above --max-area"),
  ("--layer 7", "--layer isn't between --min-layer and --max-layer"),
  ("--cap-height 4", "--cap-height is above --max-reinforcement"),
  ("--all-sections", "--all-sections needs --svg"),
  ("--root-min-area 6", "--root-min-area needs --root-max-area"),
  ("--root-max-area 9", "--root-max-area needs --root-min-area"),
  ("--root-min-area 9 --root-max-area 6", "--root-min-area is above --root-max-area"),
  ("--root-min-area 0 --root-max-area 6", "--root-min-area: must be above 0"),
  ("--root-min-layer 2", "--root-min-layer needs --root-min-area and --root-max-area"),
  ("--root-max-layer 1", "--root-max-layer needs --root-min-area and --root-max-area"),
  ("--root-min-area 6 --root-max-area 9 --root-min-layer 0", "--root-min-layer: must be above 0"),
  ("--root-min-area 6 --root-max-area 9 --root-min-layer 7", "is above --root-max-layer"),
  ("--root-min-area 6 --root-max-area 9 --root-max-layer 1", "--root-min-layer is above"),
  ("--cap-overlap 1 --cap-height 0", "--cap-overlap needs a --cap-height above 0"),
  ("--cap-overlap -1", "--cap-overlap: must be from 0 to 1000"),
  ("--cap-overlap 1000.001", "--cap-overlap: must be from 0 to 1000"),
  ("--cap-min-area 12", "--cap-min-area needs --cap-max-area"),
  ("--cap-max-area 12", "--cap-max-area needs --cap-min-area"),
  ("--cap-min-area 13 --cap-max-area 12", "--cap-min-area is above --cap-max-area"),
  ("--cap-min-area 0 --cap-max-area 12", "--cap-min-area: must be above 0"),
  ("--cap-min-area 1 --cap-max-area 100000.01", "--cap-max-area: must be above 0, and at most"),
  ("--max-width 0", "--max-width: must be above 0, and at most 1000"),
  ("--max-width -1", "--max-width: must be above 0, and at most 1000"),
  ("--max-width 1000.001", "--max-width: must be above 0, and at most 1000"),
  ("--max-width 6.0001", "--max-width"),
  ("--max-width wide", "--max-width"),
]

test "options that make no sense are refused" with scenarios {
  with_tool(() => {
    for (arguments, message) in bad_options {
      ran = run_command(arguments)
      expect ran.exit_code == 2 and ran.stdout == ""
      expect ran.stderr.contains(message)
    }
  })
}

// Returns the lines above the tables, if `option` has this value in a recipe that sets the others.
fn heading_with(option: Str, value: Int) -> Text {
  var values = Map.of_pairs([
    ("--length", "20"),
    ("--gap-wander", "0"),
    ("--root-min-area", "6"),
    ("--root-max-area", "20"),
    ("--cap-min-area", "11"),
    ("--cap-max-area", "20"),
  ])
  values[option] = "{value}"
  ran = run_command(values.map((name, given) => "{name} {given}").join(" "))
  ran.stdout.cut_text("\n\n").0
}

test "each option in --help changes the heading, so that a printout gives its recipe"
    with scenarios {
  // The table shows the spacing, and the others aren't part of a recipe.
  left_out = ["--spacing", "--csv", "--svg", "--all-sections", "--help"]
  with_tool(() => {
    for line in run_command("--help").stdout.lines() {
      option = line.words().first_where(word => word.starts_with("--")) else continue
      if left_out.has(option) { continue }

      headings =
        [2, 3, 6, 7, 20, 21].map(value => heading_with(option, value)).filter(text => text != "")
      expect headings.size >= 2 and Set.of(headings).size == headings.size
    }
  })
}

test "the heading ends its first line with the wavelength, unless that's 600" with scenarios {
  expected = """
    Seam 109: 300 mm long in 4.5 mm plate, root face 1.5 mm, gap 5 ± 1.5 mm, bevels 45 ± 0°, wavelength 580.5 mm
    Beads 16 to 36 mm², layers 3 to 3 mm thick (3 preferred), cap 1.5 to 3 mm high
    Beads at most 11 mm wide

    Beads per station (L1 is the root layer, and * marks a breakpoint)
    station    at mm  gap mm  left °  right °  L1   L2   beads  least mm²  most mm²  cap mm
          0    0.000   5.690   45.00    45.00   1    2       3      16.41     19.32   1.500
          1  100.000   4.919   45.00    45.00   1    1*      2      17.01     30.51   1.500
          2  200.000   4.962   45.00    45.00   1    1       2      17.14     30.64   1.500
          3  300.000   5.563   45.00    45.00   1    2*      3      16.22     18.94   1.500

    Breakpoints
    layer  station    at mm  from  to  surface
       L2        1  100.000     2   1     step
       L2        3  300.000     1   2    flush

    """
  with_tool(() => {
    expect run_command("{changing_cap} --wavelength 580.5") == CommandResult { stdout: expected }
    expect run_command("{changing_cap} --wavelength 600") == run_command(changing_cap)
  })
}
