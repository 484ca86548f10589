// shares [--needs] [--json] [FILE]
//
// Reads a scenario as JSON, passes it to the library, and prints the allocation or the needs.
import cli
import io
import json
import shares { Scenario, allocate, needs_of }
import system
import ./report

// Shares congested links among groups of viewers, and prints each group's quality ceilings.
data Options {
  file: cli.FileOrDash?,  // the scenario, as JSON. The default is standard input
  needs: Bool,            // print the capacity that each link needs, in place of the allocation
  as_json: Bool,          // print JSON in place of tables
}

Options is cli.Cli { file as "FILE", as_json as "--json" }

// Reading is strict, because a misspelled "device_limit" would otherwise lift the limit unnoticed.
fn answer(input: [u8], options: Options) -> Text {
  scenario = json.decode_strict<Scenario>(input)
  if options.needs {
    needs = needs_of(scenario)
    return if options.as_json { "{json.encode(needs)}\n" } else { report.format_needs(needs) }
  }

  allocation = allocate(scenario)
  if options.as_json { "{json.encode(allocation)}\n" } else { report.format_allocation(allocation) }
}

// Prints the message on standard error, with any control characters escaped, and returns the code.
fn report_error(exit_code: u8, message: Str) -> u8 {
  io.report(exit_code, "shares: {system.unquoted_line(message)}")
}

fn main() -> u8 {
  options = cli.read<Options>("shares") catch e { return cli.report(e) }
  input = io.reader_or_stdin(options.file?.path()).read_all() catch e {
    return report_error(2, "{e}")
  }

  output = answer(input, options) catch e { return report_error(1, "{e}") }
  io.with_stdout(printer => printer(output)) catch e {
    return report_error(3, "the output is incomplete: {e}")
  }

  0
}
