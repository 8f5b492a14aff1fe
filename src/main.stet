// die-axis [--threshold DEGREES] [FILE]
import cli
import io
import system
import ./angle
import ./axis { Threshold }
import ./coins
import ./report

// Averages each coin's readings into a die axis, as a clock hour.
// FILE, or standard input, is a CSV whose first row names the columns coin and degrees.
data Options {
  file: cli.FileOrDash?,
  // a coin is ambiguous if its readings spread this far or more
  threshold: ThresholdOption = ThresholdOption { spread: 150 * angle.degree },
}

Options is cli.Cli { file as "FILE", threshold as "-t --threshold DEGREES" }

type ThresholdOption { spread: Threshold }

ThresholdOption is Shown {
  fn text(self) -> Text { angle.format(@spread) }
}

ThresholdOption is FromText {
  misfit = "must be a number of degrees above 0 and at most 180"

  fn read(text: Str) -> ThresholdOption? {
    spread = angle.parse_degrees(text) catch _ { return none }
    ThresholdOption { spread: try Threshold.of(spread) }
  }
}

fn main() -> u8 {
  options = cli.read<Options>("die-axis") catch e { return cli.report(e) }
  input = io.reader_or_stdin(options.file?.path()).read_all() catch e {
    return io.report(2, "die-axis: {e}")
  }

  measured = coins.parse(input) catch problem {
    return io.report(1, "die-axis: {system.unquoted_line(problem.message())}")
  }

  output = report.write(measured, options.threshold.spread)
  io.with_stdout(print => print(output)) catch e {
    return io.report(3, "die-axis: the output is incomplete: {e}")
  }

  0
}
