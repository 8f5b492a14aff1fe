// Which thresholds are accepted, what they decide, and how many places they give a spread.
import server/scenarios { run_command }
import /src/main { hoard, refused_with, reported, reported_with_photos, unpadded_lines, with_tool }

test "the threshold can be changed" with scenarios {
  with_tool(() => {
    lines = unpadded_lines(run_command("--threshold 6.5 in").stdout)
    expect lines.has("denarius 2 0.00 2.00 12")
    expect lines.has("solidus 3 - 6.50 ambiguous")
    expect lines.has("Ambiguous: a coin with a spread of 6.5 or more gets no hour.")
  })
}

test "the highest threshold still leaves opposite and scattered readings ambiguous" with scenarios {
  input = """
    coin,degrees
    a,15
    a,15
    a,14.99999999999999999999
    b,15
    b,15
    b,15.00000000000000000001
    c,0
    c,179.99
    d,0
    d,180
    e,0
    e,120
    e,240

    """

  coin_table = """
    coin  readings  average  spread  hour
    a            3    14.99    0.00  12
    b            3    15.00    0.00  1
    c            2    89.99  179.99  3
    d            2        -  180.00  ambiguous
    e            3        -  240.00  ambiguous
    """

  with_tool(() => {
    expect run_command("-t 180", input: input) == reported(coin_table, "180")
  })
}

test "a threshold that's out of range is refused" with scenarios {
  with_tool(() => {
    for threshold in ["0", "180.001", "-200", "360", "wide"] {
      result = run_command("--threshold={threshold} in")
      expect result.exit_code == 2 and result.stdout == ""
      expect result.stderr.contains("must be a number of degrees above 0 and at most 180")
    }
  })
}

test "two different thresholds are refused in every run, and the same one counts once"
    with scenarios {
  option = each("", "--photos", "--turn f2", "--set-aside a3")
  refusal = refused_with("--threshold can't have two different values (see --help)", exit_code: 2)

  with_tool(() => {
    once = run_command("-t 20 {option}", input: hoard)
    expect once.exit_code == 0
    expect run_command("-t 20 {option} -t 20.0", input: hoard) == once
    expect run_command("-t 20 {option} -t 40", input: hoard) == refusal
    expect run_command("-t 20 {option} -t 20.00000000000000000001 -t 20", input: hoard) == refusal
    expect run_command("-t 20 --threshold 40 {option}", input: "coin,degrees\nas,0\nas,30\n")
      == refusal
  })
}

test "a threshold below 30 is the limit for photographs too" with scenarios {
  input = """
    coin,photo,degrees
    a,p,350
    a,q,10
    b,p,350
    b,q,9.99999999999999999999
    c,p,0
    c,q,10
    c,r,20
    d,p,100
    d,p,120
    e,p,0
    e,q,1
    e,r,2
    e,s,180
    e,t,181
    """

  with_tool(() => {
    tables = """
      coin  readings  average  spread  hour
      a            2        -   20.00  ambiguous
      b            2   359.99   19.99  12
      c            3        -   20.00  ambiguous
      d            2        -   20.00  ambiguous
      e            5        -  181.00  ambiguous

      coin  photo  readings  average  spread  note
      a     p             1   350.00    0.00  odd
      a     q             1    10.00    0.00  odd
      c     p             1     0.00    0.00  -
      c     q             1    10.00    0.00  -
      c     r             1    20.00    0.00  -
      d     p             2        -   20.00  odd
      e     p             1     0.00    0.00  -
      e     q             1     1.00    0.00  -
      e     r             1     2.00    0.00  -
      e     s             1   180.00    0.00  odd
      e     t             1   181.00    0.00  odd
      """
    expect run_command("--photos -t 20", input: input)
      == reported_with_photos(tables, "20", limit: "20")
  })
}

test "every spread has as many places as the threshold, in both tables" with scenarios {
  input = "coin,photo,degrees\na,p,0\na,p,120.126\nb,p,0\nb,q,120.1249\nc,p,10\nc,q,20\n"
  tables = """
    coin  readings  average   spread  hour
    a            2        -  120.126  ambiguous
    b            2    60.06  120.124  2
    c            2    15.00   10.000  1 (tie)

    coin  photo  readings  average   spread  note
    a     p             2        -  120.126  odd
    b     p             1     0.00    0.000  odd
    b     q             1   120.12    0.000  odd
    """

  with_tool(() => {
    expect run_command("-t 120.1250 --photos", input: input)
      == reported_with_photos(tables, "120.125")
  })
}

test "a threshold of three places holds for corrected coins and their photographs" with scenarios {
  input = "coin,photo,degrees\n7,p7,180.001\n007,p07,0\n7,p07,0\n007,p07,0.005\n07,x,90\n"
  tables = """
    coin  readings  average  spread  hour
    007          2        -   0.005  ambiguous
    07           0        -       -  none (corrected)
    7            2     0.00   0.001  12 (corrected)

    coin  photo  readings  average  spread  note
    007   p07           2        -   0.005  odd
    07    x             1    90.00   0.000  set aside
    7     p07           1     0.00   0.000  -
    7     p7            1     0.00   0.000  turned
    """

  with_tool(() => {
    expect run_command("-t 0.005 --turn p7 --set-aside x", input: input)
      == reported_with_photos(tables, "0.005", limit: "0.005")
  })
}

test "zeros at the end of a threshold add no places to a spread" with scenarios {
  input = "coin,degrees\na,0\na,120.509\nb,0\nb,120.499\n"
  coin_table = """
    coin  readings  average  spread  hour
    a            2        -  120.50  ambiguous
    b            2    60.24  120.49  2
    """

  with_tool(() => {
    expect run_command("-t 120.500", input: input) == reported(coin_table, "120.5")
  })
}
