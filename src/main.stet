// doubt [--seed N] [--trace] [SCRIPT]
//
// Runs a script of faults against a simulated cluster, and reports each removal.
import cli
import io
import system
import ./cluster
import ./report { Report }
import ./script { Script, ScriptError }

// Runs a script of crashes, restarts, stalls and packet loss against a simulated cluster, and
// reports each removal with its evidence. With no SCRIPT, it reads standard input.
data Options {
  script: cli.File?,
  seed: u64 = 1,  // decides probe order, latency and which packets are lost
  trace: Bool,    // also print each suspicion, refutation, welcome and change of health
}

Options is cli.Cli { script as "SCRIPT" }

fn read_script(file: cli.File?) -> Script {
  reader = io.reader_or_stdin(file?.path())
  text = reader.read_all().into_text()
    else fail ScriptError { line: none, message: "the script isn't UTF-8" }
  script.parse(text)
}

// A long run can report a great deal, so each entry is printed as it happens.
fn print_run(plan: Script, options: Options) {
  var report = Report(plan.names, is_tracing: options.trace)
  io.with_stdout(print => {
    endings = cluster.run(plan, options.seed, (entry, timeline) => {
      print(report.record(entry, timeline))
    })

    print(report.summary(plan.length, endings))
  })
}

// Prints the message on standard error, with any control characters escaped, and returns the code.
fn report_error(exit_code: u8, message: Str) -> u8 {
  io.report(exit_code, "doubt: {system.unquoted_line(message)}")
}

fn main() -> u8 {
  options = cli.read<Options>("doubt") catch e { return cli.report(e) }
  plan = read_script(options.script) catch e {
    return match e {
      ScriptError { line: some(line), message } => report_error(1, "line {line}: {message}")
      ScriptError { line: none, message } => report_error(1, message)
      io.Error(reason) => report_error(2, "{reason}")
    }
  }

  print_run(plan, options) catch e { return report_error(3, "the report is incomplete: {e}") }

  0
}
