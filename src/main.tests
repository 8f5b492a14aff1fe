// These tests run the real main on a simulated machine.
import random
import shlex
import server/scenarios { CommandResult, run_command, start_command }
import ./model { degree }
import ./problems { unclosed }
import ./sheet { Sheet }

const sample = """
  coin,degrees
  denarius,359
  denarius,1
  drachm,10
  drachm,20
  follis,2
  follis,181
  follis,358
  solidus,176.5
  solidus,183
  solidus,179.25
  """

const hoard = """
  coin,photo,degrees
  follis,f1,2
  follis,f1,4
  follis,f2,181
  follis,f2,183
  follis,f3,358
  denarius,d1,359
  denarius,d2,1
  as,a3,91
  as,a1,0
  as,a2,1
  """

fn with_tool(scene: fn()) {
  scenarios.run(main, autostart: false, files: [("in", sample)], scene)
}

// A whole run that prints these tables, and then the rules.
fn reported(tables: Str, threshold: Str = "150") -> CommandResult {
  CommandResult { stdout: "{tables}\n\n{report.expected_rules(threshold)}" }
}

// A report on photographs has one more rule.
fn reported_with_photos(tables: Str, threshold: Str = "150", limit: Str = "30") -> CommandResult {
  odd_rule = "Odd: a photograph that disagrees, by {limit} or more, with itself or with most of the coin's others.\n"
  CommandResult { stdout: reported(tables, threshold).stdout + odd_rule }
}

// A whole run that refuses the file, or with 2 the command line.
fn refused_with(message: Str, exit_code: u8 = 1) -> CommandResult {
  CommandResult { exit_code, stderr: "die-axis: {message}\n" }
}

fn unpadded_lines(text: Str) -> List<Text> {
  text.lines().map(line => line.words().list().join(" "))
}

test "it reports on a file or on standard input" with scenarios {
  expected = reported("""
    coin      readings  average  spread  hour
    denarius         2     0.00    2.00  12
    drachm           2    15.00   10.00  1 (tie)
    follis           3        -  181.00  ambiguous
    solidus          3   179.58    6.50  6
    """)

  with_tool(() => {
    expect run_command("in") == expected
    expect run_command("", input: sample) == expected
    expect run_command("-", input: sample) == expected
  })
}

test "a spreadsheet's export is read, with its blank rows, signs and spellings" with scenarios {
  input = [
    "\u{feff}Note, Degrees ,COIN",
    "worn,-1,RIC 4",
    ",,",
    "",
    ",+1,RIC\u{a0} 4",
    ",360,N\u{ee}mes",
    ",-30,Ni\u{302}mes",
  ].join("\r\n")

  with_tool(() => {
    expect run_command("-", input: input + "\r\n") == reported("""
      coin   readings  average  spread  hour
      Nîmes         2   345.00   30.00  12 (tie)
      RIC 4         2     0.00    2.00  12
      """)
  })
}

test "the threshold can be changed" with scenarios {
  with_tool(() => {
    lines = unpadded_lines(run_command("--threshold 6.5 in").stdout)
    expect lines.has("denarius 2 0.00 2.00 12")
    expect lines.has("solidus 3 - 6.50 ambiguous")
    expect lines.has("Ambiguous: a coin with a spread of 6.5 or more gets no hour.")
  })
}

test "the highest threshold still leaves opposite and scattered readings ambiguous" with scenarios {
  input = """
    coin,degrees
    a,15
    a,15
    a,14.99999999999999999999
    b,15
    b,15
    b,15.00000000000000000001
    c,0
    c,179.99
    d,0
    d,180
    e,0
    e,120
    e,240

    """

  coin_table = """
    coin  readings  average  spread  hour
    a            3    14.99    0.00  12
    b            3    15.00    0.00  1
    c            2    89.99  179.99  3
    d            2        -  180.00  ambiguous
    e            3        -  240.00  ambiguous
    """

  with_tool(() => {
    expect run_command("-t 180", input: input) == reported(coin_table, "180")
  })
}

test "a threshold that's out of range is refused" with scenarios {
  with_tool(() => {
    for threshold in ["0", "180.001", "-200", "360", "wide"] {
      result = run_command("--threshold={threshold} in")
      expect result.exit_code == 2 and result.stdout == ""
      expect result.stderr.contains("must be a number of degrees above 0 and at most 180")
    }
  })
}

test "two different thresholds are refused in every run, and the same one counts once"
    with scenarios {
  option = each("", "--photos", "--turn f2", "--set-aside a3")
  refusal = refused_with("--threshold can't have two different values (see --help)", exit_code: 2)

  with_tool(() => {
    once = run_command("-t 20 {option}", input: hoard)
    expect once.exit_code == 0
    expect run_command("-t 20 {option} -t 20.0", input: hoard) == once
    expect run_command("-t 20 {option} -t 40", input: hoard) == refusal
    expect run_command("-t 20 {option} -t 20.00000000000000000001 -t 20", input: hoard) == refusal
    expect run_command("-t 20 --threshold 40 {option}", input: "coin,degrees\nas,0\nas,30\n")
      == refusal
  })
}

test "a bad row stops the run before any coin is reported" with scenarios {
  with_tool(() => {
    expect run_command("", input: "coin,degrees\na,1\nb,400\n")
      == refused_with("line 3: the reading \"400\" isn't between -360 and 360")
  })
}

test "an invisible character in a name can't hide an upside-down photograph" with scenarios {
  name = each(
    "\u{feff}RIC 4",
    "RIC 4\u{200b} ",
    "RIC\u{200e} 4",
    "RIC\u{a0}4",
    "RIC 4\u{fe0f}",
    "RIC 4\u{200d}",
    "\u{202a}RIC 4\u{202c}",
    "RIC\t4",
    "RIC \u{a0}4",
  )

  with_tool(() => {
    lines = unpadded_lines(run_command("", input: "coin,degrees\nRIC 4,0\n{name},180\n").stdout)
    expect lines[1..3] == ["RIC 4 2 - 180.00 ambiguous", ""]
  })
}

test "ditto marks can't hide an upside-down photograph" with scenarios {
  input =
    each("coin,degrees\na,0\n\",180\n\",2\n", "coin,degrees,note\na,0,worn\na,2,\"\na,180,\"\n")

  with_tool(() => {
    result = run_command("", input: input)
    expect result.stdout == "" and result.exit_code == 1
    expect result.stderr.starts_with("die-axis: line 3: ")
  })
}

test "two ditto marks can't swallow a reading, whatever ends the line between them" with scenarios {
  end = each("\n", "\r\n", "\r")
  with_tool(() => {
    expect run_command("", input: "coin,degrees,note\na,1,\"{end}a,181,\"\na,2,x\n")
      == refused_with("line 2: {unclosed}")
    expect run_command("", input: "coin,degrees,\"{end}a,181,\"\na,2,x\n")
      == refused_with("line 1: {unclosed}")
  })
}

test "a stray quote is blamed on its own line, and not on a later row's quote" with scenarios {
  ditto = "coin,degrees,note\na,2,\"\nb,90,\nc,180,\"chipped, bent\"\n"
  note = "coin,degrees,note\r\na,2,\"fine, toned\"\r\n\r\nb,90,\"worn\r\nc,180,\r\n\"d, e\",5,\r\n"
  with_tool(() => {
    expect run_command("", input: ditto) == refused_with("line 2: {unclosed}")
    expect run_command("", input: note) == refused_with("line 4: {unclosed}")
  })
}

test "a blank row that's quoted across lines is skipped, and its lines are counted" with scenarios {
  start = "coin,degrees\na,1\n\"\n\"\n"
  with_tool(() => {
    expect run_command("", input: start + "a,2\n") == reported("""
      coin  readings  average  spread  hour
      a            2     1.50    1.00  12
      """)
    expect run_command("", input: start + "a,1800\n")
      == refused_with(`line 5: the reading "1800" isn't between -360 and 360`)
  })
}

test "a file with only blank rows below its header is refused" with scenarios {
  with_tool(() => {
    expect run_command("", input: "coin,degrees\n,\n") == refused_with("the input has no readings")
  })
}

test "a ditto mark isn't taken for a coin or a photograph" with scenarios {
  with_tool(() => {
    expect run_command("", input: "coin,degrees\na,1\n\"\"\"\",181\n")
      == refused_with("line 3: a ditto mark isn't a name, so write out the coin's")
    expect run_command("--photos", input: "coin,photo,degrees\na,p1,1\na, \u{201d} ,181\n")
      == refused_with("line 3: a ditto mark isn't a name, so write out the photograph's")
  })
}

test "a name may have a quote in it, and an unused column may have a ditto mark" with scenarios {
  input = [
    "coin,photo,degrees,note",
    `"2"" tray",p1,10,"chipped, bent"`,
    "O'Neil 1,\u{3003},90,\"\"\"\"",
  ].join("\r\n")

  with_tool(() => {
    expect run_command("", input: input + "\r\n") == reported("""
      coin      readings  average  spread  hour
      2" tray          1    10.00    0.00  12
      O'Neil 1         1    90.00    0.00  3
      """)
  })
}

test "a letter that isn't UTF-8 is named by its line, unless an earlier one has a mistake"
    with scenarios {
  (above, message) = each(
    ("a,1\nN", "line 3: the input isn't UTF-8 text"),
    ("a,x\nN", `line 2: the reading "x" isn't a plain decimal number, such as 172.5`),
    ("a,1\n\"N\"x", "line 3: the input isn't UTF-8 text"),
  )

  with_tool(() => {
    scenarios.write_file("latin.csv", concat(["coin,degrees\n{above}", [0xee], "mes,5\n"]))
    expect run_command("latin.csv") == refused_with(message)
  })
}

test "a missing file is named" with scenarios {
  with_tool(() => {
    expect run_command("x") == refused_with("\"x\": no such file or folder", exit_code: 2)
  })
}

test "a reader that goes away ends the tool with 141" with scenarios {
  with_tool(() => {
    process = start_command("in")
    process.close_output()
    expect process.wait_for_exit(1m) == 141
  })
}

test "numbered coins are listed with 2 before 10" with scenarios {
  input = "coin,degrees\n10,359\n2,10\n100,2\n1,90\n11,180\n2,20\n10,1\n100,181\n"
  with_tool(() => {
    scenarios.write_file("hoard.csv", input)
    expect run_command("hoard.csv") == reported("""
      coin  readings  average  spread  hour
      1            1    90.00    0.00  3
      2            2    15.00   10.00  1 (tie)
      10           2     0.00    2.00  12
      11           1   180.00    0.00  6
      100          2        -  179.00  ambiguous
      """)
  })
}

test "each number in a name counts, and a point or a dash is no part of one" with scenarios {
  input = """
    coin,degrees
    RRC 340/1,0
    RRC 44/10,30
    RRC 44/5,60
    RRC 44/5a,90
    RRC 44,120
    1.10,150
    1.9,180
    H-10,210
    H-2,240
    """

  with_tool(() => {
    expect run_command("", input: input) == reported("""
      coin       readings  average  spread  hour
      1.9               1   180.00    0.00  6
      1.10              1   150.00    0.00  5
      H-2               1   240.00    0.00  8
      H-10              1   210.00    0.00  7
      RRC 44            1   120.00    0.00  4
      RRC 44/5          1    60.00    0.00  2
      RRC 44/5a         1    90.00    0.00  3
      RRC 44/10         1    30.00    0.00  1
      RRC 340/1         1     0.00    0.00  12
      """)
  })
}

test "letters and Roman numerals go character by character" with scenarios {
  input = """
    coin,degrees
    a,0
    Z,30
    13,60
    12a,90
    12,120
    010,150
    9,180
    #3,210
    V,240
    IX,270
    12A,300
    """

  with_tool(() => {
    expect run_command("", input: input) == reported("""
      coin  readings  average  spread  hour
      #3           1   210.00    0.00  7
      9            1   180.00    0.00  6
      010          1   150.00    0.00  5
      12           1   120.00    0.00  4
      12A          1   300.00    0.00  10
      12a          1    90.00    0.00  3
      13           1    60.00    0.00  2
      IX           1   270.00    0.00  9
      V            1   240.00    0.00  8
      Z            1    30.00    0.00  1
      a            1     0.00    0.00  12
      """)
  })
}

test "a number in a name may be of any length" with scenarios {
  input = """
    coin,degrees
    n1000000000000000000000000000000000000000000000,0
    n999999999999999999999999999999999999999999999,90
    n999999999999999999999999999999999999999999998,180
    n7,270
    """

  with_tool(() => {
    expect run_command("", input: input) == reported("""
      coin                                             readings  average  spread  hour
      n7                                                      1   270.00    0.00  9
      n999999999999999999999999999999999999999999998          1   180.00    0.00  6
      n999999999999999999999999999999999999999999999          1    90.00    0.00  3
      n1000000000000000000000000000000000000000000000         1     0.00    0.00  12
      """)
  })
}

test "numbered coins keep their order under a threshold that's given twice" with scenarios {
  input = "coin,degrees\nc10,0\nc10,90\nc9,0\nc9,89\n"
  coin_table = """
    coin  readings  average  spread  hour
    c9           2    44.50   89.00  1
    c10          2        -   90.00  ambiguous
    """

  with_tool(() => {
    expect run_command("-t 90 --threshold 90.0", input: input) == reported(coin_table, "90")
  })
}

test "names that differ only in leading zeros stay apart, whichever row is first" with scenarios {
  rows = each("7,0\n007,180\n07,90\n7,2", "07,90\n7,2\n7,0\n007,180")
  with_tool(() => {
    expect run_command("", input: "coin,degrees\n" + rows) == reported("""
      coin  readings  average  spread  hour
      007          1   180.00    0.00  6
      07           1    90.00    0.00  3
      7            2     1.00    2.00  12
      """)
  })
}

// Few coins and steps of 5 degrees make ties, repeats and spreads right at the threshold common.
type Name = a | b | c
type Step = Int where -72 <= it <= 72
type ThresholdStep = Int where 1 <= it <= 36
type Rows = List<(Name, Step)> where it.size > 0

fn as_csv(rows: [(Name, Step)]) -> Text {
  "coin,degrees\n" + rows.map(((name, step)) => "{name},{step * 5}").join("\n")
}

test "the table matches a simple model, in any order" (
  rows: Rows,
  threshold: ThresholdStep,
  seed: u32,
) with scenarios {
  var expected: List<Text> = ["coin readings average spread hour"]
  for name in Name.all {
    readings = rows.filter(row => row.0 == name).map(row => degree * 5 * row.1)
    if not readings.is_empty() {
      expected.push(model.line(name.name, readings, degree * 5 * threshold))
    }
  }

  var shuffled = copy rows[..], rng = random.new(seed)
  rng.shuffle(edit shuffled)

  with_tool(() => {
    result = run_command("-t {threshold * 5}", input: as_csv(rows))
    (results, _) = result.stdout.cut_text("\n\n")
    expect result.exit_code == 0
    expect unpadded_lines(results) == expected
    expect run_command("-t {threshold * 5}", input: as_csv(shuffled)) == result
  })
}

type Mark = Int where 0 <= it < 24
type Distance = i128 where 0 <= it < 89 * degree
type Distances = List<Distance> where it.size <= 6

// The readings come in pairs around an hour's mark or a halfway point, so they balance there
// exactly. One more is on it, or off it by the twentieth place. So is the threshold from the
// spread.
test "the last place decides a tie and an ambiguity, as it does in the model" (
  mark: Mark,
  distances: Distances,
) with scenarios {
  center: i128 = degree * 15 * mark
  pairs = distances.flat_map(distance => [
    center - distance,
    (center + distance) % (360 * degree) - 360 * degree,
  ])
  widest = distances.max() else 0
  nudges: [i128] = [-1, 0, 1]

  var input = "coin,degrees\n"
  for at, nudge in nudges {
    for reading in pairs + [center + nudge] { input.add("c{at},{model.in_full(reading)}\n") }
  }

  with_tool(() => {
    for threshold in nudges.map(nudge => 2 * widest + nudge).filter(size => size > 0) {
      var expected: List<Text> = ["coin readings average spread hour"]
      for at, nudge in nudges {
        expected.push(model.line("c{at}", pairs + [center + nudge], threshold))
      }

      result = run_command("-t {model.in_full(threshold)}", input: input)
      (results, rules) = result.stdout.cut_text("\n\n")
      expect result.exit_code == 0
      expect unpadded_lines(results) == expected
      expect rules is some(text) and text.contains(" of {model.in_short(threshold)} or more ")
    }
  })
}

type SheetRows = List<sheet.Row> where it.size > 0
type Shortfall = i128 where 0 <= it < 5 * degree

test "the table matches the model, however the file is written and ordered" (
  layout: Sheet,
  rows: SheetRows,
  steps: ThresholdStep,
  shortfall: Shortfall,
  seed: u32,
) with scenarios {
  threshold: i128 = degree * 5 * steps - shortfall
  var expected: List<Text> = ["coin readings average spread hour"]
  for name in sheet.Name.all {
    readings = rows.filter(row => row.name == name).map(row => row.reading())
    if not readings.is_empty() { expected.push(model.line(name.printed, readings, threshold)) }
  }

  var shuffled = copy rows[..], rng = random.new(seed)
  rng.shuffle(edit shuffled)

  with_tool(() => {
    option = "-t {model.in_short(threshold)}"
    result = run_command(option, input: layout.header() + layout.body(rows))
    (results, _) = result.stdout.cut_text("\n\n")
    expect result.exit_code == 0
    expect unpadded_lines(results) == expected

    // This one has no line ending after its last row.
    unended = layout.body(shuffled).trim_suffix("\n").trim_suffix("\r")
    expect run_command(option, input: layout.header() + unended) == result
  })
}

test "the first bad row is named by its line, wherever it is" (
  layout: Sheet,
  above: List<sheet.Row>,
  below: List<sheet.Row>,
) with scenarios {
  mistakes: List<(Text, Text)> = [
    (layout.line(" ", "1", ""), "the coin has no name"),
    (layout.line("", "", "1.jpg"), "the coin has no name"),
    (layout.line("a", "", ""), `the reading "" isn't a plain decimal number, such as 172.5`),
    (layout.line("a", "-360.1", ""), `the reading "-360.1" isn't between -360 and 360`),
    (layout.line("a", "1", "x\r\n10,180,180\n"), unclosed),
    (layout.line("a\nb", "1", ""), unclosed),
    ("1,1\n", "a row has a different number of cells than the header"),
    ("1,1,1,1\n", "a row has a different number of cells than the header"),
  ]

  start = layout.header() + layout.body(above)
  rest = layout.body(below) + layout.line("a", "north", "")
  with_tool(() => {
    for (row, message) in mistakes {
      expect run_command("", input: start + row + rest)
        == refused_with("line {start.count("\n") + 1}: {message}")
    }
  })
}

test "a sideways and an upside-down photograph are found" with scenarios {
  with_tool(() => {
    scenarios.write_file("hoard.csv", hoard)
    expect run_command("--photos hoard.csv") == reported_with_photos("""
      coin      readings  average  spread  hour
      as               3    30.66   91.00  1
      denarius         2     0.00    2.00  12
      follis           5        -  183.00  ambiguous

      coin    photo  readings  average  spread  note
      as      a1            1     0.00    0.00  -
      as      a2            1     1.00    0.00  -
      as      a3            1    91.00    0.00  odd
      follis  f1            2     3.00    2.00  -
      follis  f2            2   182.00    2.00  odd
      follis  f3            1   358.00    0.00  -
      """)
  })
}

test "a threshold below 30 is the limit for photographs too" with scenarios {
  input = """
    coin,photo,degrees
    a,p,350
    a,q,10
    b,p,350
    b,q,9.99999999999999999999
    c,p,0
    c,q,10
    c,r,20
    d,p,100
    d,p,120
    e,p,0
    e,q,1
    e,r,2
    e,s,180
    e,t,181
    """

  with_tool(() => {
    tables = """
      coin  readings  average  spread  hour
      a            2        -   20.00  ambiguous
      b            2   359.99   19.99  12
      c            3        -   20.00  ambiguous
      d            2        -   20.00  ambiguous
      e            5        -  181.00  ambiguous

      coin  photo  readings  average  spread  note
      a     p             1   350.00    0.00  odd
      a     q             1    10.00    0.00  odd
      c     p             1     0.00    0.00  -
      c     q             1    10.00    0.00  -
      c     r             1    20.00    0.00  -
      d     p             2        -   20.00  odd
      e     p             1     0.00    0.00  -
      e     q             1     1.00    0.00  -
      e     r             1     2.00    0.00  -
      e     s             1   180.00    0.00  odd
      e     t             1   181.00    0.00  odd
      """
    expect run_command("--photos -t 20", input: input)
      == reported_with_photos(tables, "20", limit: "20")
  })
}

test "every spread has as many places as the threshold, in both tables" with scenarios {
  input = "coin,photo,degrees\na,p,0\na,p,120.126\nb,p,0\nb,q,120.1249\nc,p,10\nc,q,20\n"
  tables = """
    coin  readings  average   spread  hour
    a            2        -  120.126  ambiguous
    b            2    60.06  120.124  2
    c            2    15.00   10.000  1 (tie)

    coin  photo  readings  average   spread  note
    a     p             2        -  120.126  odd
    b     p             1     0.00    0.000  odd
    b     q             1   120.12    0.000  odd
    """

  with_tool(() => {
    expect run_command("-t 120.1250 --photos", input: input)
      == reported_with_photos(tables, "120.125")
  })
}

test "a threshold of three places holds for corrected coins and their photographs" with scenarios {
  input = "coin,photo,degrees\n7,p7,180.001\n007,p07,0\n7,p07,0\n007,p07,0.005\n07,x,90\n"
  tables = """
    coin  readings  average  spread  hour
    007          2        -   0.005  ambiguous
    07           0        -       -  none (corrected)
    7            2     0.00   0.001  12 (corrected)

    coin  photo  readings  average  spread  note
    007   p07           2        -   0.005  odd
    07    x             1    90.00   0.000  set aside
    7     p07           1     0.00   0.000  -
    7     p7            1     0.00   0.000  turned
    """

  with_tool(() => {
    expect run_command("-t 0.005 --turn p7 --set-aside x", input: input)
      == reported_with_photos(tables, "0.005", limit: "0.005")
  })
}

test "zeros at the end of a threshold add no places to a spread" with scenarios {
  input = "coin,degrees\na,0\na,120.509\nb,0\nb,120.499\n"
  coin_table = """
    coin  readings  average  spread  hour
    a            2        -  120.50  ambiguous
    b            2    60.24  120.49  2
    """

  with_tool(() => {
    expect run_command("-t 120.500", input: input) == reported(coin_table, "120.5")
  })
}

test "it says so if no photograph is odd" with scenarios {
  with_tool(() => {
    input = "coin,photo,degrees\na,p,345\na,q,14.99\nb,p,180\n"
    expect run_command("--photos", input: input) == reported_with_photos("""
      coin  readings  average  spread  hour
      a            2   359.99   29.99  12
      b            1   180.00    0.00  6

      No photograph is odd.
      """)
  })
}

test "the column of photographs is ignored unless it's asked for" with scenarios {
  with_tool(() => {
    input = "coin,photo,degrees,photo\na,,0,x\na,q,91,\n"
    expect run_command("", input: input) == reported("""
      coin  readings  average  spread  hour
      a            2    45.50   91.00  2
      """)

    expect run_command("--photos", input: input)
      == refused_with("the first row has to name the column photo, once")
  })
}

test "a photograph's long name only stops its own table from being lined up" with scenarios {
  with_tool(() => {
    name = "é".repeat(201)
    expect run_command("--photos", input: "coin,photo,degrees\na,{name},0\na,q,90")
      == reported_with_photos("""
        coin  readings  average  spread  hour
        a            2    45.00   90.00  2 (tie)

        coin  photo  readings  average  spread  note
        a  q  1  90.00  0.00  odd
        a  {name}  1  0.00  0.00  odd
        """)
  })
}

test "a coin's long name doesn't affect a table that it isn't in" with scenarios {
  with_tool(() => {
    name = "é".repeat(201)
    input = "coin,photo,degrees\n{name},p,0\na,p,0\na,p,40"
    expect run_command("--photos", input: input) == reported_with_photos("""
      coin  readings  average  spread  hour
      a  2  20.00  40.00  1
      {name}  1  0.00  0.00  12

      coin  photo  readings  average  spread  note
      a     p             2    20.00   40.00  odd
      """)
  })
}

test "a photograph can be turned or set aside, and naming it twice counts once" with scenarios {
  with_tool(() => {
    scenarios.write_file("hoard.csv", hoard)
    expect run_command("--turn f2 --set-aside a3 --turn f2 hoard.csv") == reported_with_photos("""
      coin      readings  average  spread  hour
      as               2     0.50    1.00  12 (corrected)
      denarius         2     0.00    2.00  12
      follis           5     1.60    6.00  12 (corrected)

      coin    photo  readings  average  spread  note
      as      a1            1     0.00    0.00  -
      as      a2            1     1.00    0.00  -
      as      a3            1    91.00    0.00  set aside
      follis  f1            2     3.00    2.00  -
      follis  f2            2     2.00    2.00  turned
      follis  f3            1   358.00    0.00  -
      """)
  })
}

test "a correction applies to every coin in the photograph, and may leave no readings"
    with scenarios {
  input = """
    coin, Photo,degrees
    drachm,tray 1,200
    drachm,x,10
    obol,tray  1,90
    obol,y,92
    obol,z,94
    stater,blurred,30
    stater,blurred,210
    """

  with_tool(() => {
    expect run_command("--set-aside blurred --turn ' tray   1'", input: input)
      == reported_with_photos("""
        coin    readings  average  spread  hour
        drachm         2    15.00   10.00  1 (tie) (corrected)
        obol           3        -  178.00  ambiguous (corrected)
        stater         0        -       -  none (corrected)

        coin    photo    readings  average  spread  note
        drachm  tray 1          1    20.00    0.00  turned
        drachm  x               1    10.00    0.00  -
        obol    tray 1          1   270.00    0.00  turned, odd
        obol    y               1    92.00    0.00  -
        obol    z               1    94.00    0.00  -
        stater  blurred         2        -  180.00  set aside
        """)
  })
}

test "a photograph that's set aside has no say in which are odd" with scenarios {
  with_tool(() => {
    input = "coin,photo,degrees\na,p,0\na,q,90\na,r,1\nb,p,0\nb,r,90"
    expect run_command("--set-aside r", input: input) == reported_with_photos("""
      coin  readings  average  spread  hour
      a            2    45.00   90.00  2 (tie) (corrected)
      b            1     0.00    0.00  12 (corrected)

      coin  photo  readings  average  spread  note
      a     p             1     0.00    0.00  odd
      a     q             1    90.00    0.00  odd
      a     r             1     1.00    0.00  set aside
      b     p             1     0.00    0.00  -
      b     r             1    90.00    0.00  set aside
      """)
  })
}

test "numbered photographs are listed with 9 before 10, as their coins are" with scenarios {
  input = """
    coin,photo,degrees
    c10,IMG_10,2
    c10,IMG_9,181
    c10,IMG_100,358
    c9,IMG_11,91
    c9,IMG_8,0
    c9,IMG_10,1
    c2,IMG_7,60
    """

  with_tool(() => {
    expect run_command("--turn IMG_9", input: input) == reported_with_photos("""
      coin  readings  average  spread  hour
      c2           1    60.00    0.00  2
      c9           3    30.66   91.00  1
      c10          3     0.33    4.00  12 (corrected)

      coin  photo    readings  average  spread  note
      c9    IMG_8           1     0.00    0.00  -
      c9    IMG_10          1     1.00    0.00  -
      c9    IMG_11          1    91.00    0.00  odd
      c10   IMG_9           1     1.00    0.00  turned
      c10   IMG_10          1     2.00    0.00  -
      c10   IMG_100         1   358.00    0.00  -
      """)
  })
}

test "a correction leaves alone a photograph that differs only in leading zeros" with scenarios {
  with_tool(() => {
    input = "coin,photo,degrees\na,p7,180\na,p07,2\na,p6,4\na,p7,184\na,p07,6"
    expect run_command("--turn p7", input: input) == reported_with_photos("""
      coin  readings  average  spread  hour
      a            5     3.20    6.00  12 (corrected)

      coin  photo  readings  average  spread  note
      a     p6            1     4.00    0.00  -
      a     p07           2     4.00    4.00  -
      a     p7            2     2.00    4.00  turned
      """)
  })
}

test "a bad reading is a mistake, even if it's set aside" with scenarios {
  with_tool(() => {
    expect run_command("--set-aside q", input: "coin,photo,degrees\na,p,5\na,q,north\n")
      == refused_with("line 3: the reading \"north\" isn't a plain decimal number, such as 172.5")
  })
}

test "a name that's in no row, or is both turned and set aside, is a wrong option" with scenarios {
  unknown = "no row has a photograph of this name"
  both = "a photograph can't be both turned and set aside"
  (options, message) = each(
    ("--turn IMG_9", "{unknown}: \"IMG_9\""),
    ("--set-aside a", "{unknown}: \"a\""),
    ("--turn z --turn img_9 --set-aside y", "{unknown}: \"y\", \"z\""),
    ("--turn ' '", "{unknown}: \"\""),
    ("--turn img_9 --set-aside ' img_9\u{200b}'", "{both}: \"img_9\""),
    ("--set-aside img_9 --turn img_9 missing.csv", "{both}: \"img_9\""),
  )

  with_tool(() => {
    expect run_command(options, input: "coin,photo,degrees\na,img_9,5\n")
      == refused_with("{message}", exit_code: 2)
  })
}

test "contradictory corrections are refused before a mistake in the file is" with scenarios {
  with_tool(() => {
    expect run_command("--turn p --set-aside ' p'", input: "coin,photo,degrees\na,p,north\n")
      == refused_with("a photograph can't be both turned and set aside: \"p\"", exit_code: 2)
  })
}

test "a correction needs the column of photographs" with scenarios {
  with_tool(() => {
    expect run_command("--turn p", input: "coin,degrees\na,1\n")
      == refused_with("the first row has to name the column photo, once")
  })
}

// Most photographs are near a common direction, and some are sideways or upside down.
table Pose    | degrees: Int {
  upright     | 0
  tilted      | 15
  leaning     | -15
  sideways    | 90
  upside_down | 180
}

type Wobble = Int where -3 <= it <= 3
type Nudge = Int where -1 <= it <= 1
data Shot { coin: Name, photo: sheet.Name, wobble: Wobble, nudge: Nudge, is_retyped: Bool }
type Shots = List<Shot> where it.size > 0
type Choice = keep | turn | turn_twice | set_aside

fn shots_as_csv(shots: [(Shot, model.Row)]) -> Text {
  var text = "photo,coin,degrees\n"
  for (shot, row) in shots {
    photo = if shot.is_retyped { shot.photo.retyped } else { shot.photo.typed }
    text.add("{sheet.cell(photo, false)},{row.coin},{model.in_short(row.reading)}\n")
  }

  text
}

test "both tables match the model and a file corrected by hand, in any order of rows and options" (
  shots: Shots,
  poses: [Pose; 9],
  choices: [Choice; 9],
  center: Step,
  steps: ThresholdStep,
  seed: u32,
) with scenarios {
  threshold: i128 = degree * 5 * steps
  var typed = shots.map(shot => {
    degrees = 5 * (center + shot.wobble) + poses[Int(shot.photo)].degrees
    reading = (degree * degrees + shot.nudge) % (360 * degree)
    (shot, model.Row { coin: shot.coin.name, photo: shot.photo.printed, reading })
  })

  var options: List<Text> = ["--photos", "-t {steps * 5}"]
  var turned = List<Text>(), set_aside = List<Text>()
  for photo in sheet.Name.all.filter(name => shots.any(shot => shot.photo == name)) {
    choice = choices[Int(photo)]
    if choice is :turn | :turn_twice {
      turned.push(photo.printed)
      options.push(shlex.join(["--turn", photo.typed]))
    }

    if choice is :turn_twice { options.push(shlex.join(["--turn", photo.retyped])) }
    if choice is :set_aside {
      set_aside.push(photo.printed)
      options.push(shlex.join(["--set-aside", photo.retyped]))
    }
  }

  rows = typed.map(pair => pair.1)
  expected = model.tables(rows, turned, set_aside, threshold)
  by_hand = model.corrected_by_hand(rows, turned, set_aside)
  var rng = random.new(seed)

  with_tool(() => {
    result = run_command(options.join(" "), input: shots_as_csv(typed))
    (tables, _) = result.stdout.cut_text("\n\nAngles")
    expect result.exit_code == 0
    expect unpadded_lines(tables) == expected

    rng.shuffle(edit typed)
    rng.shuffle(edit options)
    expect run_command(options.join(" "), input: shots_as_csv(typed)) == result

    edited = by_hand.map(row => "{row.coin},{model.in_full(row.reading)}\n").join("")
    (plain, _) =
      run_command("-t {steps * 5}", input: "coin,degrees\n" + edited).stdout.cut_text("\n\n")
    (corrected, _) = tables.cut_text("\n\n")
    left = unpadded_lines(corrected.replace(" (corrected)", ""))
      .filter(line => not line.ends_with("none"))
    if not by_hand.is_empty() { expect left == unpadded_lines(plain) }
  })
}
