// Reports on generated files match the model, in any order of rows and options.
import random
import shlex
import server/scenarios { run_command }
import /src/main { unpadded_lines, with_tool }
import /src/model { degree }
import /src/sheet { Sheet }

// Few coins and steps of 5 degrees make ties, repeats and spreads right at the threshold common.
type Name = a | b | c
type Step = Int where -72 <= it <= 72
type ThresholdStep = Int where 1 <= it <= 36
type Rows = List<(Name, Step)> where it.size > 0

fn as_csv(rows: [(Name, Step)]) -> Text {
  "coin,degrees\n" + rows.map(((name, step)) => "{name},{step * 5}").join("\n")
}

test "the table matches a simple model, in any order" (
  rows: Rows,
  threshold: ThresholdStep,
  seed: u32,
) with scenarios {
  var expected: List<Text> = ["coin readings average spread hour"]
  for name in Name.all {
    readings = rows.filter(row => row.0 == name).map(row => degree * 5 * row.1)
    if not readings.is_empty() {
      expected.push(model.line(name.name, readings, degree * 5 * threshold))
    }
  }

  var shuffled = copy rows[..], rng = random.new(seed)
  rng.shuffle(edit shuffled)

  with_tool(() => {
    result = run_command("-t {threshold * 5}", input: as_csv(rows))
    (results, _) = result.stdout.cut_text("\n\n")
    expect result.exit_code == 0
    expect unpadded_lines(results) == expected
    expect run_command("-t {threshold * 5}", input: as_csv(shuffled)) == result
  })
}

type Mark = Int where 0 <= it < 24
type Distance = i128 where 0 <= it < 89 * degree
type Distances = List<Distance> where it.size <= 6

// The readings come in pairs around an hour's mark or a halfway point, so they balance there
// exactly. One more is on it, or off it by the twentieth place. So is the threshold from the
// spread.
test "the last place decides a tie and an ambiguity, as it does in the model" (
  mark: Mark,
  distances: Distances,
) with scenarios {
  center: i128 = degree * 15 * mark
  pairs = distances.flat_map(distance => [
    center - distance,
    (center + distance) % (360 * degree) - 360 * degree,
  ])
  widest = distances.max() else 0
  nudges: [i128] = [-1, 0, 1]

  var input = "coin,degrees\n"
  for at, nudge in nudges {
    for reading in pairs + [center + nudge] { input.add("c{at},{model.in_full(reading)}\n") }
  }

  with_tool(() => {
    for threshold in nudges.map(nudge => 2 * widest + nudge).filter(size => size > 0) {
      var expected: List<Text> = ["coin readings average spread hour"]
      for at, nudge in nudges {
        expected.push(model.line("c{at}", pairs + [center + nudge], threshold))
      }

      result = run_command("-t {model.in_full(threshold)}", input: input)
      (results, rules) = result.stdout.cut_text("\n\n")
      expect result.exit_code == 0
      expect unpadded_lines(results) == expected
      expect rules is some(text) and text.contains(" of {model.in_short(threshold)} or more ")
    }
  })
}

type SheetRows = List<sheet.Row> where it.size > 0
type Shortfall = i128 where 0 <= it < 5 * degree

test "the table matches the model, however the file is written and ordered" (
  layout: Sheet,
  rows: SheetRows,
  steps: ThresholdStep,
  shortfall: Shortfall,
  seed: u32,
) with scenarios {
  threshold: i128 = degree * 5 * steps - shortfall
  var expected: List<Text> = ["coin readings average spread hour"]
  for name in sheet.Name.all {
    readings = rows.filter(row => row.name == name).map(row => row.reading())
    if not readings.is_empty() { expected.push(model.line(name.printed, readings, threshold)) }
  }

  var shuffled = copy rows[..], rng = random.new(seed)
  rng.shuffle(edit shuffled)

  with_tool(() => {
    option = "-t {model.in_short(threshold)}"
    result = run_command(option, input: layout.header() + layout.body(rows))
    (results, _) = result.stdout.cut_text("\n\n")
    expect result.exit_code == 0
    expect unpadded_lines(results) == expected

    // This one has no line ending after its last row.
    unended = layout.body(shuffled).trim_suffix("\n").trim_suffix("\r")
    expect run_command(option, input: layout.header() + unended) == result
  })
}

// Most photographs are near a common direction, and some are sideways or upside down.
table Pose    | degrees: Int {
  upright     | 0
  tilted      | 15
  leaning     | -15
  sideways    | 90
  upside_down | 180
}

type Wobble = Int where -3 <= it <= 3
type Nudge = Int where -1 <= it <= 1
data Shot { coin: Name, photo: sheet.Name, wobble: Wobble, nudge: Nudge, is_retyped: Bool }
type Shots = List<Shot> where it.size > 0
type Choice = keep | turn | turn_twice | set_aside

fn shots_as_csv(shots: [(Shot, model.Row)]) -> Text {
  var text = "photo,coin,degrees\n"
  for (shot, row) in shots {
    photo = if shot.is_retyped { shot.photo.retyped } else { shot.photo.typed }
    text.add("{sheet.cell(photo, false)},{row.coin},{model.in_short(row.reading)}\n")
  }

  text
}

test "both tables match the model and a file corrected by hand, in any order of rows and options" (
  shots: Shots,
  poses: [Pose; 9],
  choices: [Choice; 9],
  center: Step,
  steps: ThresholdStep,
  seed: u32,
) with scenarios {
  threshold: i128 = degree * 5 * steps
  var typed = shots.map(shot => {
    degrees = 5 * (center + shot.wobble) + poses[Int(shot.photo)].degrees
    reading = (degree * degrees + shot.nudge) % (360 * degree)
    (shot, model.Row { coin: shot.coin.name, photo: shot.photo.printed, reading })
  })

  var options: List<Text> = ["--photos", "-t {steps * 5}"]
  var turned = List<Text>(), set_aside = List<Text>()
  for photo in sheet.Name.all.filter(name => shots.any(shot => shot.photo == name)) {
    choice = choices[Int(photo)]
    if choice is :turn | :turn_twice {
      turned.push(photo.printed)
      options.push(shlex.join(["--turn", photo.typed]))
    }

    if choice is :turn_twice { options.push(shlex.join(["--turn", photo.retyped])) }
    if choice is :set_aside {
      set_aside.push(photo.printed)
      options.push(shlex.join(["--set-aside", photo.retyped]))
    }
  }

  rows = typed.map(pair => pair.1)
  expected = model.tables(rows, turned, set_aside, threshold)
  by_hand = model.corrected_by_hand(rows, turned, set_aside)
  var rng = random.new(seed)

  with_tool(() => {
    result = run_command(options.join(" "), input: shots_as_csv(typed))
    (tables, _) = result.stdout.cut_text("\n\nAngles")
    expect result.exit_code == 0
    expect unpadded_lines(tables) == expected

    rng.shuffle(edit typed)
    rng.shuffle(edit options)
    expect run_command(options.join(" "), input: shots_as_csv(typed)) == result

    edited = by_hand.map(row => "{row.coin},{model.in_full(row.reading)}\n").join("")
    (plain, _) =
      run_command("-t {steps * 5}", input: "coin,degrees\n" + edited).stdout.cut_text("\n\n")
    (corrected, _) = tables.cut_text("\n\n")
    left = unpadded_lines(corrected.replace(" (corrected)", ""))
      .filter(line => not line.ends_with("none"))
    if not by_hand.is_empty() { expect left == unpadded_lines(plain) }
  })
}
