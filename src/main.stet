// totals [PLAN]
//
// Runs the plan in the named file, or on standard input, and prints the order that results.
import cli
import io
import ./script
import ./session

// Runs a plan, spreading each assignment down to its cells, and prints the resulting order.
data Options {
  plan: cli.FileOrDash?,  // the file of statements, or else standard input
}

Options is cli.Cli { plan as "PLAN" }

const exit_refused: u8 = 1
const exit_bad_input: u8 = 2
const exit_lost_output: u8 = 3

fn main() -> u8 {
  options = cli.read<Options>("totals") catch e { return cli.report(e) }
  bytes = io.reader_or_stdin(options.plan?.path()).read_all() catch e {
    return io.report(exit_bad_input, "totals: {e}")
  }

  source = bytes.utf8() else return io.report(exit_bad_input, "totals: the plan isn't UTF-8 text")
  plan = script.parse(source) catch mistakes {
    for mistake in mistakes.all {
      io.print_error("totals: line {mistake.line}, column {mistake.column}: {mistake.message}")
    }

    return exit_bad_input
  }

  // Each piece has a `with_stdout` of its own, which flushes it.
  refused_count = session.run(plan, text => io.with_stdout(add => add(text))) catch e {
    return io.report(exit_lost_output, "totals: the output is incomplete: {e}")
  }

  if refused_count == 0 { return 0 }
  io.print_error("totals: refused {refused_count.with_noun("statement")}")
  exit_refused
}
