// These tests run the real main on a simulated machine.
import random
import server/scenarios { CommandResult, run_command, start_command }

const sample = """
  coin,degrees
  denarius,359
  denarius,1
  drachm,10
  drachm,20
  follis,2
  follis,181
  follis,358
  solidus,176.5
  solidus,183
  solidus,179.25
  """

const sample_report = """
  coin      readings  average  spread  hour
  denarius         2     0.00    2.00  12
  drachm           2    15.00   10.00  1 (tie)
  follis           3        -  181.00  ambiguous
  solidus          3   179.58    6.50  6

  Angles are in clockwise degrees, and are printed rounded down.
  Spread: the shortest arc that holds all of a coin's readings.
  Ambiguous: a coin with a spread of 150 or more gets no hour.
  Tie rule: an average exactly halfway takes the clockwise hour (15 is 1, 345 is 12).

  """

fn with_tool(scene: fn()) {
  scenarios.run(main, autostart: false, files: [("in", sample)], scene)
}

fn unpadded_lines(text: Str) -> List<Text> {
  text.lines().map(line => line.words().list().join(" "))
}

test "it reports on a file or on standard input" with scenarios {
  with_tool(() => {
    expect run_command("in") == CommandResult { stdout: sample_report }
    expect run_command("", input: sample) == CommandResult { stdout: sample_report }
    expect run_command("-", input: sample) == CommandResult { stdout: sample_report }
  })
}

test "the threshold can be changed" with scenarios {
  with_tool(() => {
    lines = unpadded_lines(run_command("--threshold 6.5 in").stdout)
    expect lines.has("denarius 2 0.00 2.00 12")
    expect lines.has("solidus 3 - 6.50 ambiguous")
    expect lines.has("Ambiguous: a coin with a spread of 6.5 or more gets no hour.")
  })
}

test "a threshold that's out of range is refused" with scenarios {
  with_tool(() => {
    for threshold in ["0", "180.001", "-200", "360", "wide"] {
      result = run_command("--threshold={threshold} in")
      expect result.exit_code == 2 and result.stdout == ""
      expect result.stderr.contains("must be a number of degrees above 0 and at most 180")
    }
  })
}

test "a bad row stops the run before any coin is reported" with scenarios {
  with_tool(() => {
    expect run_command("", input: "coin,degrees\na,1\nb,400\n") == CommandResult {
      exit_code: 1,
      stderr: "die-axis: line 3: the reading \"400\" isn't between -360 and 360\n",
    }
  })
}

test "an invisible character in a name can't hide an upside-down photograph" with scenarios {
  name = each("\u{feff}RIC 4", "RIC 4\u{200b} ", "RIC\u{200e} 4")
  with_tool(() => {
    lines = unpadded_lines(run_command("", input: "coin,degrees\nRIC 4,0\n{name},180\n").stdout)
    expect lines[1..3] == ["RIC 4 2 - 180.00 ambiguous", ""]
  })
}

test "a missing file is named" with scenarios {
  with_tool(() => {
    expect run_command("x")
      == CommandResult { exit_code: 2, stderr: "die-axis: \"x\": no such file or folder\n" }
  })
}

test "a reader that goes away ends the tool with 141" with scenarios {
  with_tool(() => {
    process = start_command("in")
    process.close_output()
    expect process.wait_for_exit(1m) == 141
  })
}

// Few coins and steps of 5 degrees make ties, repeats and spreads right at the threshold common.
type Name = a | b | c
type Step = Int where -72 <= it <= 72
type ThresholdStep = Int where 1 <= it <= 36
type Rows = List<(Name, Step)> where it.size > 0

// Works out a coin's line by trying everything, with none of the program's code.
fn model_line(name: Name, degrees: [Int], threshold: Int) -> Text {
  // Cut the circle at every step, and keep the cut that leaves the readings closest together.
  var line = List<Int>(), spread = 360
  for cut in 0..360 by 5 {
    unrolled = degrees.map(reading => cut + (reading - cut).floor_mod(360)).sorted()
    width = unrolled[unrolled.size - 1] - unrolled[0]
    if width < spread {
      spread = width
      line = unrolled
    }
  }

  count = degrees.size
  if spread >= threshold { return "{name} {count} - {spread}.00 ambiguous" }

  // The line may reach into a second turn, so try the hour marks of two.
  distances = List.filled_by(25, mark => (mark * 30 * count - line.sum()).abs())
  least = distances.min() else panic("there are marks")
  mark = distances.find_last_where(distance => distance == least) else panic("one is nearest")
  tie = if distances.count(distance => distance == least) == 2 { " (tie)" } else { "" }
  hundredths = line.sum() * 100 / count % 36_000
  average = "{hundredths / 100}.{(hundredths % 100).zero_pad(2)}"
  "{name} {count} {average} {spread}.00 {(mark + 11) % 12 + 1}{tie}"
}

fn as_csv(rows: [(Name, Step)]) -> Text {
  "coin,degrees\n" + rows.map(((name, step)) => "{name},{step * 5}").join("\n")
}

test "the table matches a simple model, in any order" (
  rows: Rows,
  threshold: ThresholdStep,
  seed: u32,
) with scenarios {
  var expected: List<Text> = ["coin readings average spread hour"]
  for name in Name.all {
    degrees = rows.filter(row => row.0 == name).map(row => row.1 * 5)
    if not degrees.is_empty() { expected.push(model_line(name, degrees, threshold * 5)) }
  }

  var shuffled = copy rows[..], rng = random.new(seed)
  rng.shuffle(edit shuffled)

  with_tool(() => {
    result = run_command("-t {threshold * 5}", input: as_csv(rows))
    (results, _) = result.stdout.cut_text("\n\n")
    expect result.exit_code == 0
    expect unpadded_lines(results) == expected
    expect run_command("-t {threshold * 5}", input: as_csv(shuffled)) == result
  })
}
