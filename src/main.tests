// These tests run the real main on a simulated machine.
import random
import server/scenarios { CommandResult, run_command, start_command }
import ./model { degree }
import ./sheet { Sheet }

const sample = """
  coin,degrees
  denarius,359
  denarius,1
  drachm,10
  drachm,20
  follis,2
  follis,181
  follis,358
  solidus,176.5
  solidus,183
  solidus,179.25
  """

const sample_report = """
  coin      readings  average  spread  hour
  denarius         2     0.00    2.00  12
  drachm           2    15.00   10.00  1 (tie)
  follis           3        -  181.00  ambiguous
  solidus          3   179.58    6.50  6

  Angles are in clockwise degrees, and are printed rounded down.
  Spread: the shortest arc that holds all of a coin's readings.
  Ambiguous: a coin with a spread of 150 or more gets no hour.
  Tie rule: an average exactly halfway takes the clockwise hour (15 is 1, 345 is 12).

  """

fn with_tool(scene: fn()) {
  scenarios.run(main, autostart: false, files: [("in", sample)], scene)
}

fn unpadded_lines(text: Str) -> List<Text> {
  text.lines().map(line => line.words().list().join(" "))
}

test "it reports on a file or on standard input" with scenarios {
  with_tool(() => {
    expect run_command("in") == CommandResult { stdout: sample_report }
    expect run_command("", input: sample) == CommandResult { stdout: sample_report }
    expect run_command("-", input: sample) == CommandResult { stdout: sample_report }
  })
}

test "the threshold can be changed" with scenarios {
  with_tool(() => {
    lines = unpadded_lines(run_command("--threshold 6.5 in").stdout)
    expect lines.has("denarius 2 0.00 2.00 12")
    expect lines.has("solidus 3 - 6.50 ambiguous")
    expect lines.has("Ambiguous: a coin with a spread of 6.5 or more gets no hour.")
  })
}

test "a threshold that's out of range is refused" with scenarios {
  with_tool(() => {
    for threshold in ["0", "180.001", "-200", "360", "wide"] {
      result = run_command("--threshold={threshold} in")
      expect result.exit_code == 2 and result.stdout == ""
      expect result.stderr.contains("must be a number of degrees above 0 and at most 180")
    }
  })
}

test "a bad row stops the run before any coin is reported" with scenarios {
  with_tool(() => {
    expect run_command("", input: "coin,degrees\na,1\nb,400\n") == CommandResult {
      exit_code: 1,
      stderr: "die-axis: line 3: the reading \"400\" isn't between -360 and 360\n",
    }
  })
}

test "an invisible character in a name can't hide an upside-down photograph" with scenarios {
  name = each(
    "\u{feff}RIC 4",
    "RIC 4\u{200b} ",
    "RIC\u{200e} 4",
    "RIC\u{a0}4",
    "RIC 4\u{fe0f}",
    "RIC 4\u{200d}",
    "\u{202a}RIC 4\u{202c}",
    "RIC\t4",
    "RIC \u{a0}4",
  )

  with_tool(() => {
    lines = unpadded_lines(run_command("", input: "coin,degrees\nRIC 4,0\n{name},180\n").stdout)
    expect lines[1..3] == ["RIC 4 2 - 180.00 ambiguous", ""]
  })
}

test "ditto marks can't hide an upside-down photograph" with scenarios {
  input =
    each("coin,degrees\na,0\n\",180\n\",2\n", "coin,degrees,note\na,0,worn\na,2,\"\na,180,\"\n")

  with_tool(() => {
    result = run_command("", input: input)
    expect result.stdout == "" and result.exit_code == 1
    expect result.stderr.starts_with("die-axis: line 3: ")
  })
}

test "a missing file is named" with scenarios {
  with_tool(() => {
    expect run_command("x")
      == CommandResult { exit_code: 2, stderr: "die-axis: \"x\": no such file or folder\n" }
  })
}

test "a reader that goes away ends the tool with 141" with scenarios {
  with_tool(() => {
    process = start_command("in")
    process.close_output()
    expect process.wait_for_exit(1m) == 141
  })
}

// Few coins and steps of 5 degrees make ties, repeats and spreads right at the threshold common.
type Name = a | b | c
type Step = Int where -72 <= it <= 72
type ThresholdStep = Int where 1 <= it <= 36
type Rows = List<(Name, Step)> where it.size > 0

fn as_csv(rows: [(Name, Step)]) -> Text {
  "coin,degrees\n" + rows.map(((name, step)) => "{name},{step * 5}").join("\n")
}

test "the table matches a simple model, in any order" (
  rows: Rows,
  threshold: ThresholdStep,
  seed: u32,
) with scenarios {
  var expected: List<Text> = ["coin readings average spread hour"]
  for name in Name.all {
    readings = rows.filter(row => row.0 == name).map(row => degree * 5 * row.1)
    if not readings.is_empty() {
      expected.push(model.line(name.name, readings, degree * 5 * threshold))
    }
  }

  var shuffled = copy rows[..], rng = random.new(seed)
  rng.shuffle(edit shuffled)

  with_tool(() => {
    result = run_command("-t {threshold * 5}", input: as_csv(rows))
    (results, _) = result.stdout.cut_text("\n\n")
    expect result.exit_code == 0
    expect unpadded_lines(results) == expected
    expect run_command("-t {threshold * 5}", input: as_csv(shuffled)) == result
  })
}

type Mark = Int where 0 <= it < 24
type Distance = i128 where 0 <= it < 89 * degree
type Distances = List<Distance> where it.size <= 6

// The readings come in pairs around an hour's mark or a halfway point, so they balance there
// exactly. One more is on it, or off it by the twentieth place. So is the threshold from the
// spread.
test "the last place decides a tie and an ambiguity, as it does in the model" (
  mark: Mark,
  distances: Distances,
) with scenarios {
  center: i128 = degree * 15 * mark
  pairs = distances.flat_map(distance => [
    center - distance,
    (center + distance) % (360 * degree) - 360 * degree,
  ])
  widest = distances.max() else 0
  nudges: [i128] = [-1, 0, 1]

  var input = "coin,degrees\n"
  for at, nudge in nudges {
    for reading in pairs + [center + nudge] { input.add("c{at},{model.in_full(reading)}\n") }
  }

  with_tool(() => {
    for threshold in nudges.map(nudge => 2 * widest + nudge).filter(size => size > 0) {
      var expected: List<Text> = ["coin readings average spread hour"]
      for at, nudge in nudges {
        expected.push(model.line("c{at}", pairs + [center + nudge], threshold))
      }

      result = run_command("-t {model.in_full(threshold)}", input: input)
      (results, rules) = result.stdout.cut_text("\n\n")
      expect result.exit_code == 0
      expect unpadded_lines(results) == expected
      expect rules is some(text) and text.contains(" of {model.in_short(threshold)} or more ")
    }
  })
}

type SheetRows = List<sheet.Row> where it.size > 0
type Shortfall = i128 where 0 <= it < 5 * degree

test "the table matches the model, however the file is written and ordered" (
  layout: Sheet,
  rows: SheetRows,
  steps: ThresholdStep,
  shortfall: Shortfall,
  seed: u32,
) with scenarios {
  threshold: i128 = degree * 5 * steps - shortfall
  var expected: List<Text> = ["coin readings average spread hour"]
  for name in sheet.Name.all {
    readings = rows.filter(row => row.name == name).map(row => row.reading())
    if not readings.is_empty() { expected.push(model.line(name.printed, readings, threshold)) }
  }

  var shuffled = copy rows[..], rng = random.new(seed)
  rng.shuffle(edit shuffled)

  with_tool(() => {
    option = "-t {model.in_short(threshold)}"
    result = run_command(option, input: layout.header() + layout.body(rows))
    (results, _) = result.stdout.cut_text("\n\n")
    expect result.exit_code == 0
    expect unpadded_lines(results) == expected

    // This one has no line ending after its last row.
    unended = layout.body(shuffled).trim_suffix("\n").trim_suffix("\r")
    expect run_command(option, input: layout.header() + unended) == result
  })
}

test "the first bad row is named by its line, wherever it is" (
  layout: Sheet,
  above: List<sheet.Row>,
  below: List<sheet.Row>,
) with scenarios {
  unclosed = "a quote isn't closed on this line, and each row has to be one line"
  mistakes: List<(Text, Text)> = [
    (layout.line(" ", "1", ""), "the coin has no name"),
    (layout.line("", "", "1.jpg"), "the coin has no name"),
    (layout.line("a", "", ""), `the reading "" isn't a plain decimal number, such as 172.5`),
    (layout.line("a", "-360.1", ""), `the reading "-360.1" isn't between -360 and 360`),
    (layout.line("a", "1", "x\r\n10,180,180\n"), unclosed),
    (layout.line("a\nb", "1", ""), unclosed),
    ("1,1\n", "a row has a different number of cells than the header"),
    ("1,1,1,1\n", "a row has a different number of cells than the header"),
  ]

  start = layout.header() + layout.body(above)
  rest = layout.body(below) + layout.line("a", "north", "")
  with_tool(() => {
    for (row, message) in mistakes {
      expect run_command("", input: start + row + rest) == CommandResult {
        exit_code: 1,
        stderr: "die-axis: line {start.count("\n") + 1}: {message}\n",
      }
    }
  })
}
