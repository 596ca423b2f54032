// The command line.
import cli
import io
import ./reports

// Reads a file of reports, and prints them in their standard form.
data Options { file: cli.File }

Options is cli.Cli { file as "FILE" }

fn main() -> u8 {
  options = cli.read<Options>("records") catch e { return cli.report(e) }
  text = io.read_text(options.file.path()) catch e { return io.report(2, "records: {e}") }
  found = reports.parse(text) catch e { return io.report(2, "records: line {e.line}: {e.problem}") }
  io.write_stdout(reports.format(found)) catch e { return io.report(2, "records: {e}") }
  0
}
