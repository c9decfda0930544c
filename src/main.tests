// These tests run the real main on a simulated machine.
import server/scenarios { CommandResult, run_command, start_command }

fn with_tool(scene: fn()) { scenarios.run(main, autostart: false, scene) }

test "a seam that doesn't wander is printed at its nominal size" with scenarios {
  expected = """
    Seam 1: 15 mm long in 25 mm plate, root face 1.5 mm, gap 3 ± 0 mm, bevels 30 ± 0°

    station   at mm  gap mm  left °  right °
          0   0.000   3.000   30.00    30.00
          1  10.000   3.000   30.00    30.00
          2  15.000   3.000   30.00    30.00

    """
  with_tool(() => {
    expect run_command("--length 15 --gap-wander 0 --bevel-wander 0")
      == CommandResult { stdout: expected }
  })
}

table BadRecipe | arguments: Str   | message: Str {
  no_spacing    | "--spacing 0"    | "--spacing: must be above 0"
  negative_gap  | "--gap -1"       | "--gap: must be from 0 to 1000"
  tall_face     | "--root-face 26" | "--root-face is above --thickness"
  gap_closes    | "--gap 1"        | "--gap-wander is above --gap"
  huge_gap      | "--gap 1000"     | "--gap and --gap-wander add up to more than 1000"
  overhang      | "--bevel 3"      | "--bevel-wander is above --bevel"
  flat_bevel    | "--bevel 79"     | "--bevel and --bevel-wander add up to more than 80"
}

test "a recipe that makes no sense is refused" with scenarios {
  with_tool(() => {
    for bad in BadRecipe.all {
      ran = run_command(bad.arguments)
      expect ran.exit_code == 2 and ran.stdout == ""
      expect ran.stderr.contains(bad.message)
    }
  })
}

test "a reader that goes away ends the tool with 141" with scenarios {
  with_tool(() => {
    process = start_command("")
    process.close_output()
    expect process.wait_for_exit(1m) == 141
  })
}
