// A mistake in the file stops the run, and the first one is named.
import server/scenarios { run_command }
import /src/main { refused_with, with_tool }
import /src/problems { unclosed }
import /src/sheet { Sheet }

test "a bad row stops the run before any coin is reported" with scenarios {
  with_tool(() => {
    expect run_command("", input: "coin,degrees\na,1\nb,400\n")
      == refused_with("line 3: the reading \"400\" isn't between -360 and 360")
  })
}

test "a bad reading is a mistake, even if it's set aside" with scenarios {
  with_tool(() => {
    expect run_command("--set-aside q", input: "coin,photo,degrees\na,p,5\na,q,north\n")
      == refused_with("line 3: the reading \"north\" isn't a plain decimal number, such as 172.5")
  })
}

test "a file with only blank rows below its header is refused" with scenarios {
  with_tool(() => {
    expect run_command("", input: "coin,degrees\n,\n") == refused_with("the input has no readings")
  })
}

test "a letter that isn't UTF-8 is named by its line, unless an earlier one has a mistake"
    with scenarios {
  (above, message) = each(
    ("a,1\nN", "line 3: the input isn't UTF-8 text"),
    ("a,x\nN", `line 2: the reading "x" isn't a plain decimal number, such as 172.5`),
    ("a,1\n\"N\"x", "line 3: the input isn't UTF-8 text"),
  )

  with_tool(() => {
    scenarios.write_file("latin.csv", concat(["coin,degrees\n{above}", [0xee], "mes,5\n"]))
    expect run_command("latin.csv") == refused_with(message)
  })
}

test "the first bad row is named by its line, wherever it is" (
  layout: Sheet,
  above: List<sheet.Row>,
  below: List<sheet.Row>,
) with scenarios {
  mistakes: List<(Text, Text)> = [
    (layout.line(" ", "1", ""), "the coin has no name"),
    (layout.line("", "", "1.jpg"), "the coin has no name"),
    (layout.line("a", "", ""), `the reading "" isn't a plain decimal number, such as 172.5`),
    (layout.line("a", "-360.1", ""), `the reading "-360.1" isn't between -360 and 360`),
    (layout.line("a", "1", "x\r\n10,180,180\n"), unclosed),
    (layout.line("a\nb", "1", ""), unclosed),
    ("1,1\n", "a row has a different number of cells than the header"),
    ("1,1,1,1\n", "a row has a different number of cells than the header"),
  ]

  start = layout.header() + layout.body(above)
  rest = layout.body(below) + layout.line("a", "north", "")
  with_tool(() => {
    for (row, message) in mistakes {
      expect run_command("", input: start + row + rest)
        == refused_with("line {start.count("\n") + 1}: {message}")
    }
  })
}
