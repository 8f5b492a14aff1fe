// Runs the real main on a simulated machine. This has the helpers for that, and the tests of input
// and output. The tests of each other rule are in command/.
import server/scenarios { CommandResult, run_command, start_command }

const sample = """
  coin,degrees
  denarius,359
  denarius,1
  drachm,10
  drachm,20
  follis,2
  follis,181
  follis,358
  solidus,176.5
  solidus,183
  solidus,179.25
  """

pub const hoard = """
  coin,photo,degrees
  follis,f1,2
  follis,f1,4
  follis,f2,181
  follis,f2,183
  follis,f3,358
  denarius,d1,359
  denarius,d2,1
  as,a3,91
  as,a1,0
  as,a2,1
  """

pub fn with_tool(scene: fn()) {
  scenarios.run(main, autostart: false, files: [("in", sample)], scene)
}

// A whole run that prints these tables, and then the rules.
pub fn reported(tables: Str, threshold: Str = "150") -> CommandResult {
  CommandResult { stdout: "{tables}\n\n{report.expected_rules(threshold)}" }
}

// A report on photographs has one more rule.
pub fn reported_with_photos(
  tables: Str,
  threshold: Str = "150",
  limit: Str = "30",
) -> CommandResult {
  odd_rule = "Odd: a photograph that disagrees, by {limit} or more, with itself or with most of the coin's others.\n"
  CommandResult { stdout: reported(tables, threshold).stdout + odd_rule }
}

// A whole run that refuses the file, or with 2 the command line.
pub fn refused_with(message: Str, exit_code: u8 = 1) -> CommandResult {
  CommandResult { exit_code, stderr: "die-axis: {message}\n" }
}

pub fn unpadded_lines(text: Str) -> List<Text> {
  text.lines().map(line => line.words().list().join(" "))
}

test "it reports on a file or on standard input" with scenarios {
  expected = reported("""
    coin      readings  average  spread  hour
    denarius         2     0.00    2.00  12
    drachm           2    15.00   10.00  1 (tie)
    follis           3        -  181.00  ambiguous
    solidus          3   179.58    6.50  6
    """)

  with_tool(() => {
    expect run_command("in") == expected
    expect run_command("", input: sample) == expected
    expect run_command("-", input: sample) == expected
  })
}

test "a missing file is named" with scenarios {
  with_tool(() => {
    expect run_command("x") == refused_with("\"x\": no such file or folder", exit_code: 2)
  })
}

test "a reader that goes away ends the tool with 141" with scenarios {
  with_tool(() => {
    process = start_command("in")
    process.close_output()
    expect process.wait_for_exit(1m) == 141
  })
}
