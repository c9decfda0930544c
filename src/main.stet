// groovefill [OPTIONS]
//
// Generates a seam from a seed and a joint recipe, plans the beads that fill its groove, and prints
// the plan. It exits with 1 if it finds no plan, 2 for a wrong option, and 3 if output was lost.
import cli
import io
import system
import ./bead_list
import ./drawing
import ./options { Options }
import ./output_files {
  Clash, is_table_file, require_apart_from_each_other, require_apart_from_table,
}
import ./plan { NoPlan, Plan }
import ./report
import ./seam

// The table comes last, so that the files are saved even if its reader stops early.
fn write_out(plan: Plan, options: Options) {
  // If there are two files, neither is saved until they've been found to be different ones.
  claim before io.save_or_print(_, _) {
    if options.csv is some(csv) and options.svg is some(svg) {
      last io.is_same_file(svg.path(), csv.path()) returned false
    }
  }

  require_apart_from_each_other(options)
  if options.csv is some(file) {
    io.save_or_print(file.path(), add => bead_list.write(plan, add))
  }

  if options.svg is some(file) {
    // Two names can only be compared once the file exists, and the CSV may have just made it.
    require_apart_from_each_other(options)
    io.save_or_print(file.path(), add => add(drawing.draw(plan, options.all_sections)))
  }

  io.with_stdout(add => add(report.text(plan)))
}

fn plan_and_write(options: Options) {
  require_apart_from_table(options)
  planned = Plan.new(seam.generate(options.joint(), options.seed), options.process())
  write_out(planned, options)
}

fn main() -> u8 {
  // Only a plan is ever saved or printed, and it's the one for the options that were given.
  claim never uses files except [write_out, is_table_file]
  claim never uses Stdout except [write_out, cli.read, cli.report]
  claim before write_out(plan, given) {
    plan.seam.joint == given.joint()
      and plan.seam.seed == given.seed
      and plan.process == given.process()
  }

  // No file is saved over the one that the table goes to.
  claim before write_out(_, given) {
    (if given.csv is some(file) { is_table_file(file) returned false })
      and if given.svg is some(file) { is_table_file(file) returned false }
  }

  claim if Plan.new failed {
    result == 1 and write_out never called and cli.report never called
  }

  claim if result == 0 {
    after Plan.new(_, _) returned _ { write_out returned _ }
  }

  options = cli.read<Options>("groovefill") catch e { return cli.report(e) }
  plan_and_write(options) catch e {
    return match e {
      NoPlan(failure) => {
        reason = report.explain(failure, options.joint(), options.process())
        io.report(1, "groovefill: found no plan: {system.unquoted_line(reason)}")
      }
      Clash(clash) => cli.report(cli.invalid("groovefill", clash.message))
      io.Error(lost) => io.report(3, "groovefill: {lost}")
    }
  }

  0
}
