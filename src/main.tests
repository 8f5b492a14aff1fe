// These tests run the real main on a simulated machine.
import server/scenarios { CommandResult, run_command, start_command }

const sample = """
  coin,degrees
  denarius,359
  denarius,1
  drachm,10
  drachm,20
  follis,2
  follis,181
  follis,358
  solidus,176.5
  solidus,183
  solidus,179.25
  """

const sample_report = """
  coin      readings  average  spread  hour
  denarius         2     0.00    2.00  12
  drachm           2    15.00   10.00  1 (tie)
  follis           3        -  181.00  ambiguous
  solidus          3   179.58    6.50  6

  Angles are in clockwise degrees, and are printed rounded down.
  Spread: the shortest arc that holds all of a coin's readings.
  Ambiguous: a coin with a spread of 150 or more gets no hour.
  Tie rule: an average exactly halfway takes the clockwise hour (15 is 1, 345 is 12).

  """

fn with_tool(scene: fn()) {
  scenarios.run(main, autostart: false, files: [("in", sample)], scene)
}

test "it reports on a file or on standard input" with scenarios {
  with_tool(() => {
    expect run_command("in") == CommandResult { stdout: sample_report }
    expect run_command("", input: sample) == CommandResult { stdout: sample_report }
    expect run_command("-", input: sample) == CommandResult { stdout: sample_report }
  })
}

test "the threshold can be changed" with scenarios {
  with_tool(() => {
    lines =
      run_command("--threshold 6.5 in").stdout.lines().map(line => line.words().list().join(" "))
    expect lines.has("denarius 2 0.00 2.00 12")
    expect lines.has("solidus 3 - 6.50 ambiguous")
    expect lines.has("Ambiguous: a coin with a spread of 6.5 or more gets no hour.")
  })
}

test "a threshold that's out of range is refused" with scenarios {
  with_tool(() => {
    for threshold in ["0", "180.001", "-200", "360", "wide"] {
      result = run_command("--threshold={threshold} in")
      expect result.exit_code == 2 and result.stdout == ""
      expect result.stderr.contains("must be a number of degrees above 0 and at most 180")
    }
  })
}

test "a bad row stops the run before any coin is reported" with scenarios {
  with_tool(() => {
    expect run_command("", input: "coin,degrees\na,1\nb,400\n") == CommandResult {
      exit_code: 1,
      stderr: "die-axis: line 3: the reading \"400\" isn't between -360 and 360\n",
    }
  })
}

test "a missing file is named" with scenarios {
  with_tool(() => {
    expect run_command("x")
      == CommandResult { exit_code: 2, stderr: "die-axis: \"x\": no such file or folder\n" }
  })
}

test "a reader that goes away ends the tool with 141" with scenarios {
  with_tool(() => {
    process = start_command("in")
    process.close_output()
    expect process.wait_for_exit(1m) == 141
  })
}
