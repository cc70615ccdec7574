// rollback [SCRIPT]
//
// Plays a script of edits, notices and outages on simulated nodes, and prints the cleaned data and
// the edits that need review.
import cli
import io
import system
import ./network { Faults, Percent }
import ./session

// Plays a script of edits and notices on simulated nodes, and prints the cleaned data and the edits
// that need review. With no SCRIPT, it reads standard input.
data Options {
  script: cli.FileOrDash?,
  seed: Int = 1,         // choose another run of faults
  loss: Percent = 20,    // lose this percentage of packets
  repeat: Percent = 10,  // deliver this percentage of packets twice
  crash: Percent = 2,    // the chance, in percent, that a node crashes at each tick
}

Options is cli.Cli { script as "SCRIPT" }

// Prints the message on standard error, with any control characters escaped, and returns the code.
fn report_error(exit_code: u8, message: Str) -> u8 {
  io.report(exit_code, "rollback: {system.unquoted_line(message)}")
}

fn main() -> u8 {
  options = cli.read<Options>("rollback") catch e { return cli.report(e) }
  bytes = io.reader_or_stdin(options.script?.path()).read_all() catch e {
    return report_error(2, "{e}")
  }

  text = bytes.utf8() else return report_error(1, "the script isn't UTF-8")

  faults = Faults { loss: options.loss, repeat: options.repeat, crash: options.crash }
  outcome = session.play(text.trim_prefix("\u{feff}"), options.seed, faults) catch e {
    return match e {
      :at_line(number, message) => report_error(1, "line {number}: {message}")
      :no_nodes => report_error(1, "the script has no nodes")
    }
  }

  io.with_stdout(add => add(outcome.output)) catch e {
    return report_error(3, "the output is incomplete: {e}")
  }

  io.print_error("network: {outcome.statistics}")
  0
}
