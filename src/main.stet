// size-budget [--previous PLAN] [MANIFEST]
//
// Reads a manifest as JSON from the named file, or from standard input, and prints its plan as
// JSON.
import cli
import io
import json
import system
import /size_budget { Manifest, PreviousPlan, Problem }

// Decides which features fit in an app's initial download.
data Options {
  manifest: cli.FileOrDash?,  // a JSON file; standard input if it's left out
  previous: cli.File?,        // an earlier plan, whose features are kept if they can be
}

Options is cli.Cli { manifest as "MANIFEST", previous as "--previous PLAN" }

fn report_error(exit_code: u8, message: Str) -> u8 {
  io.report(exit_code, "size-budget: {system.unquoted_line(message)}")
}

fn exit_code_for(problem: Problem) -> u8 {
  if problem is :required_over_limit(_, _) | :required_over_allowances(_, _) { 4 } else { 1 }
}

// Prints the command's answer, and returns its exit code.
fn print_output(text: Str) -> u8 {
  io.write_stdout("{text}\n") catch e { return report_error(3, "the output is incomplete: {e}") }
  0
}

fn main() -> u8 {
  options = cli.read<Options>("size-budget", prints_help: false) catch e {
    if e.reason is :help {
      return print_output(e.help.map(line => line.unquoted()).join("\n"))
    }

    return cli.report(e)
  }

  input = io.reader_or_stdin(options.manifest?.path()).read_all() catch e {
    return report_error(2, "{e}")
  }

  previous_input = options.previous.map(file => io.read(file.path())) catch e {
    return report_error(2, "can't read the previous plan: {e}")
  }

  // It's strict, since a misspelled "needs" would ship a component without what it needs.
  manifest = json.decode_strict<Manifest>(input) catch e { return report_error(1, "{e}") }
  previous = previous_input.map(
    bytes => json.decode_strict<PreviousPlan>(bytes, ignores_unknown_names: true)
  ) catch e {
    return report_error(1, "the previous plan is bad: {e}")
  }

  plan = size_budget.plan(manifest, previous) catch e {
    return report_error(exit_code_for(e), "{e}")
  }

  print_output(json.pretty(json.encode(plan)))
}
