// die-axis [--threshold DEGREES] [--photos] [--turn PHOTO]... [--set-aside PHOTO]... [FILE]
must not panic

import cli
import io
import system
import ./angle { Angle }
import ./axis { Threshold }
import ./coins
import ./corrections { Corrections }
import ./file_format
import ./photos
import ./reading { Measurement }
import ./report

// Averages each coin's readings into a die axis, as a clock hour.
// FILE, or standard input, is a CSV whose first row names the columns coin and degrees.
data Options {
  file: cli.FileOrDash?,
  // a coin is ambiguous if its readings spread this far or more, which is 150 by default
  thresholds: List<ThresholdOption>,
  // list the photographs that need a look, from the column photo
  photos: Bool,
  // add 180 degrees to this photograph's readings, and list the photographs
  turn: List<Text>,
  // leave this photograph's readings out, and list the photographs
  set_aside: List<Text>,
}
  where thresholds.all(each => each.spread == thresholds[0].spread),
    "--threshold can't have two different values"

Options is cli.Cli {
  file as "FILE",
  thresholds as "-t --threshold DEGREES",
  turn as "--turn PHOTO",
  set_aside as "--set-aside PHOTO"
}

fn Options.has_photos(self) -> Bool {
  // A plain report would ignore a correction without a word.
  claim if @turn.size + @set_aside.size > 0 { result }

  @photos or not @turn.is_empty() or not @set_aside.is_empty()
}

fn Options.threshold(self) -> Threshold {
  // No threshold that was given is ignored, so their order can't matter.
  claim every given in @thresholds { given.spread == result }

  @thresholds.last()?.spread else (150 * angle.degree)
}

type ThresholdOption { spread: Threshold }

ThresholdOption is Shown {
  fn text(self) -> Text { angle.format(@spread) }
}

ThresholdOption is FromText {
  misfit = "must be a number of degrees above 0 and at most 180"

  fn read(text: Str) -> ThresholdOption? {
    claim every spread: Threshold {
      angle.spells(text, spread) == (result is some(option) and option.spread == spread)
    }

    spread = angle.parse_degrees(text) catch _ { return none }
    ThresholdOption { spread: try Threshold.of(spread) }
  }
}

fn main() -> u8 {
  claim before run(given) {
    any cli.read<Options>(_, _, _, _, _) returned options { identical(given, options) }
  }

  claim cli.read<Options> called and (cli.read<Options> failed _ or run returned _)
  claim every run(_) returned code { result == code }

  // Nothing is printed but by one run, or else by the options' own help and refusals.
  claim run.calls.size <= 1
  claim if run called { cli.report never called }
  claim never uses Console except [run, cli.read, cli.report]
  claim never uses Stdout except [run, cli.read, cli.report]

  options = cli.read<Options>("die-axis") catch e { return cli.report(e) }
  run(options)
}

fn run(options: Options) -> u8 {
  claim never panics
  claim never uses files except [files.read]
  claim never uses programs
  claim io.Reader.read_all.calls.size <= 1

  // What's read is the file that was named, or else standard input.
  claim before io.reader_or_stdin(path) { identical(path, options.file?.path()) }
  claim before io.Reader.read_all(reader, _) {
    any io.reader_or_stdin(_) returned opened { identical(reader, opened) }
  }

  // Success means that the whole report on the input was printed, and nothing else.
  claim if result == 0 and not options.has_photos() {
    any io.Reader.read_all(_, _) returned input {
      io.printed() == report.write(coins.parse(input), options.threshold()).bytes
    }
  }

  claim before Corrections.new(turn, set_aside) {
    turn == options.turn and set_aside == options.set_aside
  }

  claim if result == 0 and options.has_photos() {
    any io.Reader.read_all(_, _) returned input {
      any Corrections.new(_, _) returned chosen {
        measured = coins.parse_with_photos(input)
        reviews = photos.review_all(measured, chosen, options.threshold())
        chosen.are_all_in(measured)
          and io.printed() == report.write_with_photos(reviews, options.threshold()).bytes
      }
    }
  }

  // Each other exit code has its own causes.
  claim (result == 1)
    == any io.Reader.read_all(_, _) returned input { not is_accepted(input, options) }

  claim (result == 2) == (names_were_refused() or not io.Reader.read_all returned _)
  claim (result == 2)
    == (names_were_refused() or io.reader_or_stdin failed _ or io.Reader.read_all failed _)
  claim if names_were_refused() { options.turn.size + options.set_aside.size > 0 }
  claim (result == 3) == io.with_stdout failed _
  claim result <= 3

  // The names are always checked, and are unknown just if an accepted file has no row for one.
  claim Corrections.new called
  claim (Corrections.refuse_unknown failed _) == any io.Reader.read_all(_, _) returned input {
    any Corrections.new(_, _) returned chosen {
      options.has_photos()
        and is_accepted(input, options)
        and not chosen.are_all_in(coins.parse_with_photos(input))
    }
  }

  // No coin is reported from a file that has a mistake, or that couldn't be read, or after a wrong
  // name.
  claim if result == 1 or result == 2 { io.printed() == "".bytes }

  chosen = Corrections(options.turn, options.set_aside) catch names {
    return refuse(2, names.message())
  }

  input = io.reader_or_stdin(options.file?.path()).read_all() catch e {
    return io.report(2, "die-axis: {e}")
  }

  threshold = options.threshold()
  if options.has_photos() {
    measured = coins.parse_with_photos(input) catch problem { return refuse(1, problem.message()) }
    chosen.refuse_unknown(measured) catch names { return refuse(2, names.message()) }
    reviews = photos.review_all(measured, chosen, threshold)
    return print_report(report.write_with_photos(reviews, threshold))
  }

  measured = coins.parse(input) catch problem { return refuse(1, problem.message()) }
  print_report(report.write(measured, threshold))
}

spec fn names_were_refused() -> Bool {
  Corrections.new failed _ or Corrections.refuse_unknown failed _
}

spec fn is_accepted(input: [u8], options: Options) -> Bool {
  if options.has_photos() {
    file_format.is_valid<Measurement>(input)
  } else {
    file_format.is_valid<Angle>(input)
  }
}

fn print_report(text: Str) -> u8 {
  io.with_stdout(print => print(text)) catch e {
    return io.report(3, "die-axis: the output is incomplete: {e}")
  }

  0
}

fn refuse(code: u8, message: Str) -> u8 {
  io.report(code, "die-axis: {system.unquoted_line(message)}")
}
