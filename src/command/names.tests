// Which spellings are one name, and which are none.
import server/scenarios { run_command }
import /src/main { refused_with, reported, unpadded_lines, with_tool }

test "a spreadsheet's export is read, with its blank rows, signs and spellings" with scenarios {
  input = [
    "\u{feff}Note, Degrees ,COIN",
    "worn,-1,RIC 4",
    ",,",
    "",
    ",+1,RIC\u{a0} 4",
    ",360,N\u{ee}mes",
    ",-30,Ni\u{302}mes",
  ].join("\r\n")

  with_tool(() => {
    expect run_command("-", input: input + "\r\n") == reported("""
      coin   readings  average  spread  hour
      Nîmes         2   345.00   30.00  12 (tie)
      RIC 4         2     0.00    2.00  12
      """)
  })
}

test "an invisible character in a name can't hide an upside-down photograph" with scenarios {
  name = each(
    "\u{feff}RIC 4",
    "RIC 4\u{200b} ",
    "RIC\u{200e} 4",
    "RIC\u{a0}4",
    "RIC 4\u{fe0f}",
    "RIC 4\u{200d}",
    "\u{202a}RIC 4\u{202c}",
    "RIC\t4",
    "RIC \u{a0}4",
  )

  with_tool(() => {
    lines = unpadded_lines(run_command("", input: "coin,degrees\nRIC 4,0\n{name},180\n").stdout)
    expect lines[1..3] == ["RIC 4 2 - 180.00 ambiguous", ""]
  })
}

test "a ditto mark isn't taken for a coin or a photograph" with scenarios {
  with_tool(() => {
    expect run_command("", input: "coin,degrees\na,1\n\"\"\"\",181\n")
      == refused_with("line 3: a ditto mark isn't a name, so write out the coin's")
    expect run_command("--photos", input: "coin,photo,degrees\na,p1,1\na, \u{201d} ,181\n")
      == refused_with("line 3: a ditto mark isn't a name, so write out the photograph's")
  })
}

test "a name may have a quote in it, and an unused column may have a ditto mark" with scenarios {
  input = [
    "coin,photo,degrees,note",
    `"2"" tray",p1,10,"chipped, bent"`,
    "O'Neil 1,\u{3003},90,\"\"\"\"",
  ].join("\r\n")

  with_tool(() => {
    expect run_command("", input: input + "\r\n") == reported("""
      coin      readings  average  spread  hour
      2" tray          1    10.00    0.00  12
      O'Neil 1         1    90.00    0.00  3
      """)
  })
}
