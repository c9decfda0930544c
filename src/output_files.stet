// Checks that the CSV, the SVG and the table won't replace each other.
import cli
import file_details
import io
import ./options { Options }

// Two outputs would go to one file.
pub table Clash  | message: LogLine {
  csv_with_table | "--csv is the file that standard output goes to"
  svg_with_table | "--svg is the file that standard output goes to"
  csv_with_svg   | "--csv and --svg are the same file"
}

pub fn require_apart_from_table(options: Options) {
  if options.csv is some(file) and is_table_file(file) { fail Clash.csv_with_table }
  if options.svg is some(file) and is_table_file(file) { fail Clash.svg_with_table }
}

pub fn require_apart_from_each_other(options: Options) {
  if options.csv is some(csv) and options.svg is some(svg) {
    if io.is_same_file(svg.path(), csv.path()) { fail Clash.csv_with_svg }
  }
}

// Output that's saved under one of these names joins that stream, and replaces nothing.
const stream_names: List<Text> = [
  "/dev/stdout", "/dev/fd/1", "/proc/self/fd/1",
  "/dev/stderr", "/dev/fd/2", "/proc/self/fd/2",
]

// Returns whether this is the regular file that the table goes to, by a name other than a stream's.
pub fn is_table_file(file: cli.File) -> Bool uses files.read {
  path = file.path()
  if stream_names.has(file.text()) or not io.is_same_file(path, "/dev/stdout") { return false }

  is_link = file_details.metadata(path, follow: false) is some(own) and own.kind is :link
  if is_link and stream_names.has(file_details.link_target(path).utf8_lossy()) { return false }

  io.stat(path) is some(found) and found.kind is :file
}
