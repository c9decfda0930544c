// groovefill [OPTIONS]
//
// Generates a seam from a seed and a joint recipe, and prints its stations.
import cli
import io
import ./options { Options }
import ./report
import ./seam

fn run(options: Options) {
  generated = seam.generate(options.joint(), options.seed)
  io.with_stdout(add => add(report.text(generated)))
}

fn main() -> u8 {
  options = cli.read<Options>("groovefill") catch e { return cli.report(e) }
  run(options) catch e { return io.report(3, "groovefill: {e}") }

  0
}
