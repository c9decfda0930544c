// groovefill [OPTIONS]
//
// Generates a seam from a seed and a joint recipe, plans the beads that fill its groove, and prints
// the plan. It exits with 1 if it finds no plan, 2 for a wrong option, and 3 if output was lost.
import cli
import file_details
import io
import system
import ./bead_list
import ./drawing
import ./options { Options }
import ./plan { Plan }
import ./report
import ./seam

type SameFile {}

fn require_different_files(options: Options) {
  if options.csv is some(csv) and options.svg is some(svg) {
    if io.is_same_file(svg.path(), csv.path()) { fail SameFile {} }
  }
}

// Output that's saved under one of these names joins that stream, and replaces nothing.
const stream_names: List<Text> = [
  "/dev/stdout", "/dev/fd/1", "/proc/self/fd/1",
  "/dev/stderr", "/dev/fd/2", "/proc/self/fd/2",
]

// Returns whether this is the regular file that the table goes to, by a name other than a stream's.
fn is_table_file(file: cli.File) -> Bool uses files.read {
  path = file.path()
  if stream_names.has(file.text()) or not io.is_same_file(path, "/dev/stdout") { return false }

  is_link = file_details.metadata(path, follow: false) is some(own) and own.kind is :link
  if is_link and stream_names.has(file_details.link_target(path).utf8_lossy()) { return false }

  io.stat(path) is some(found) and found.kind is :file
}

fn option_replacing_table(options: Options) -> Str? {
  if options.csv is some(file) and is_table_file(file) { return "--csv" }
  if options.svg is some(file) and is_table_file(file) { return "--svg" }
  none
}

// The table comes last, so that the files are saved even if its reader stops early.
fn write_out(plan: Plan, options: Options) {
  // If there are two files, neither is saved until they've been found to be different ones.
  claim before io.save_or_print(_, _) {
    if options.csv is some(csv) and options.svg is some(svg) {
      last io.is_same_file(svg.path(), csv.path()) returned false
    }
  }

  require_different_files(options)
  if options.csv is some(file) {
    io.save_or_print(file.path(), add => bead_list.write(plan, add))
  }

  if options.svg is some(file) {
    // Two names can only be compared once the file exists, and the CSV may have just made it.
    require_different_files(options)
    io.save_or_print(file.path(), add => add(drawing.draw(plan, options.all_sections)))
  }

  io.with_stdout(add => add(report.text(plan)))
}

fn main() -> u8 {
  // Only a plan is ever saved or printed, and it's the one for the options that were given.
  claim never uses files except [write_out, is_table_file]
  claim never uses Stdout except [write_out, cli.read, cli.report]
  claim before write_out(plan, given) {
    plan.seam.joint == given.joint()
      and plan.seam.seed == given.seed
      and plan.process == given.process()
  }

  // No file is saved over the one that the table goes to.
  claim before write_out(_, given) {
    (if given.csv is some(file) { is_table_file(file) returned false })
      and if given.svg is some(file) { is_table_file(file) returned false }
  }

  claim if Plan.new failed {
    result == 1 and write_out never called and cli.report never called
  }

  claim if result == 0 {
    after Plan.new(_, _) returned _ { write_out returned _ }
  }

  options = cli.read<Options>("groovefill") catch e { return cli.report(e) }
  clash = option_replacing_table(options) catch e { return io.report(3, "groovefill: {e}") }
  if clash is some(option) {
    problem = system.unquoted_line("{option} is the file that standard output goes to")
    return cli.report(cli.invalid("groovefill", problem))
  }

  (joint, process) = (options.joint(), options.process())
  planned = Plan.new(seam.generate(joint, options.seed), process) catch e {
    reason = report.explain(e, joint, process)
    return io.report(1, "groovefill: found no plan: {system.unquoted_line(reason)}")
  }

  write_out(planned, options) catch e {
    return match e {
      SameFile(_) => cli.report(cli.invalid("groovefill", "--csv and --svg are the same file"))
      io.Error(lost) => io.report(3, "groovefill: {lost}")
    }
  }

  0
}
