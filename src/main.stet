// The calculator's input and output. The commands themselves are in session.stet.
import cli
import io
import system
import terminal
import ./ellipsoid
import ./interactive
import ./session { Session }

// Converts between latitude and distance along a meridian. It reads one command or latitude from
// each line of standard input, and the command `help` lists them.
data Options {}

Options is cli.Cli

// Answers each line of standard input, and carries on after one that's refused. Returns 1 if any
// was, and otherwise 0.
fn run_lines() -> u8 {
  // A reply is printed just as the session worded it.
  claim before Console.print(printed) {
    last Session.run returned said and (said is :choose_ellipsoid or said == :text(printed))
  }

  claim never uses Stdout except [Console.print]

  var calculator = Session.new(), input = io.stdin(), line_number = 0, exit_code: u8 = 0
  while input.read_line() is some(line) {
    line_number += 1
    reply = calculator.run(line.utf8_lossy()) catch refusal {
      exit_code =
        io.report(1, "meridian: line {line_number}: {system.unquoted_line(refusal.message)}")
      continue
    }

    match reply {
      :nothing => {}
      :text(text) => Console.print(text)
      :choose_ellipsoid => Console.print(ellipsoid.preset_rows().join("\n"))
      :quit => break
    }
  }

  exit_code
}

fn run() -> u8 {
  if not Terminal.is_terminal(:input) { return run_lines() }
  interactive.run() catch terminal.NoTerminal(_) { return run_lines() }
  0
}

fn main() -> u8 {
  _ = cli.read<Options>("meridian") catch e { return cli.report(e) }
  run() catch e { io.report(2, "meridian: {e}") }
}
