// groovefill [OPTIONS]
//
// Generates a seam from a seed and a joint recipe, plans the beads that fill its groove, and prints
// the plan. It exits with 1 if it finds no plan, 2 for a wrong option, and 3 if output was lost.
import cli
import io
import system
import ./bead_list
import ./drawing
import ./options { Options }
import ./plan { Plan }
import ./report
import ./seam

// The table comes last, so that the files are saved even if its reader stops early.
fn write_out(plan: Plan, options: Options) {
  if options.csv is some(file) {
    io.save_or_print(file.path(), add => bead_list.write(plan, add))
  }

  if options.svg is some(file) {
    // Two names can only be compared once the file exists.
    if options.csv is some(other) and io.is_same_file(file.path(), other.path()) {
      fail cli.invalid("groovefill", "--csv and --svg are the same file")
    }

    io.save_or_print(file.path(), add => add(drawing.draw(plan, options.all_sections)))
  }

  io.with_stdout(add => add(report.text(plan)))
}

fn main() -> u8 {
  options = cli.read<Options>("groovefill") catch e { return cli.report(e) }
  planned = Plan.new(seam.generate(options.joint(), options.seed), options.process()) catch e {
    return io.report(1, "groovefill: found no plan: {system.unquoted_line(report.explain(e))}")
  }

  write_out(planned, options) catch e {
    return match e {
      cli.Error(wrong) => cli.report(wrong)
      io.Error(lost) => io.report(3, "groovefill: {lost}")
    }
  }

  0
}
