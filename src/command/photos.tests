// What --photos lists, and how its two tables are laid out.
import server/scenarios { run_command }
import /src/main { hoard, refused_with, reported, reported_with_photos, with_tool }

test "a sideways and an upside-down photograph are found" with scenarios {
  with_tool(() => {
    scenarios.write_file("hoard.csv", hoard)
    expect run_command("--photos hoard.csv") == reported_with_photos("""
      coin      readings  average  spread  hour
      as               3    30.66   91.00  1
      denarius         2     0.00    2.00  12
      follis           5        -  183.00  ambiguous

      coin    photo  readings  average  spread  note
      as      a1            1     0.00    0.00  -
      as      a2            1     1.00    0.00  -
      as      a3            1    91.00    0.00  odd
      follis  f1            2     3.00    2.00  -
      follis  f2            2   182.00    2.00  odd
      follis  f3            1   358.00    0.00  -
      """)
  })
}

test "it says so if no photograph is odd" with scenarios {
  with_tool(() => {
    input = "coin,photo,degrees\na,p,345\na,q,14.99\nb,p,180\n"
    expect run_command("--photos", input: input) == reported_with_photos("""
      coin  readings  average  spread  hour
      a            2   359.99   29.99  12
      b            1   180.00    0.00  6

      No photograph is odd.
      """)
  })
}

test "the column of photographs is ignored unless it's asked for" with scenarios {
  with_tool(() => {
    input = "coin,photo,degrees,photo\na,,0,x\na,q,91,\n"
    expect run_command("", input: input) == reported("""
      coin  readings  average  spread  hour
      a            2    45.50   91.00  2
      """)

    expect run_command("--photos", input: input)
      == refused_with("the first row has to name the column photo, once")
  })
}

test "a photograph's long name only stops its own table from being lined up" with scenarios {
  with_tool(() => {
    name = "é".repeat(201)
    expect run_command("--photos", input: "coin,photo,degrees\na,{name},0\na,q,90")
      == reported_with_photos("""
        coin  readings  average  spread  hour
        a            2    45.00   90.00  2 (tie)

        coin  photo  readings  average  spread  note
        a  q  1  90.00  0.00  odd
        a  {name}  1  0.00  0.00  odd
        """)
  })
}

test "a coin's long name doesn't affect a table that it isn't in" with scenarios {
  with_tool(() => {
    name = "é".repeat(201)
    input = "coin,photo,degrees\n{name},p,0\na,p,0\na,p,40"
    expect run_command("--photos", input: input) == reported_with_photos("""
      coin  readings  average  spread  hour
      a  2  20.00  40.00  1
      {name}  1  0.00  0.00  12

      coin  photo  readings  average  spread  note
      a     p             2    20.00   40.00  odd
      """)
  })
}
