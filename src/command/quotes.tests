// Stray quotes never lose a reading.
import server/scenarios { run_command }
import /src/main { refused_with, reported, with_tool }
import /src/problems { unclosed }

test "ditto marks can't hide an upside-down photograph" with scenarios {
  input =
    each("coin,degrees\na,0\n\",180\n\",2\n", "coin,degrees,note\na,0,worn\na,2,\"\na,180,\"\n")

  with_tool(() => {
    result = run_command("", input: input)
    expect result.stdout == "" and result.exit_code == 1
    expect result.stderr.starts_with("die-axis: line 3: ")
  })
}

test "two ditto marks can't swallow a reading, whatever ends the line between them" with scenarios {
  end = each("\n", "\r\n", "\r")
  with_tool(() => {
    expect run_command("", input: "coin,degrees,note\na,1,\"{end}a,181,\"\na,2,x\n")
      == refused_with("line 2: {unclosed}")
    expect run_command("", input: "coin,degrees,\"{end}a,181,\"\na,2,x\n")
      == refused_with("line 1: {unclosed}")
  })
}

test "a stray quote is blamed on its own line, and not on a later row's quote" with scenarios {
  ditto = "coin,degrees,note\na,2,\"\nb,90,\nc,180,\"chipped, bent\"\n"
  note = "coin,degrees,note\r\na,2,\"fine, toned\"\r\n\r\nb,90,\"worn\r\nc,180,\r\n\"d, e\",5,\r\n"
  with_tool(() => {
    expect run_command("", input: ditto) == refused_with("line 2: {unclosed}")
    expect run_command("", input: note) == refused_with("line 4: {unclosed}")
  })
}

test "a blank row that's quoted across lines is skipped, and its lines are counted" with scenarios {
  start = "coin,degrees\na,1\n\"\n\"\n"
  with_tool(() => {
    expect run_command("", input: start + "a,2\n") == reported("""
      coin  readings  average  spread  hour
      a            2     1.50    1.00  12
      """)
    expect run_command("", input: start + "a,1800\n")
      == refused_with(`line 5: the reading "1800" isn't between -360 and 360`)
  })
}
