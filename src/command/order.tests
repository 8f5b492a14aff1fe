// Coins and photographs are listed in the catalog's order.
import server/scenarios { run_command }
import /src/main { reported, reported_with_photos, with_tool }

test "numbered coins are listed with 2 before 10" with scenarios {
  input = "coin,degrees\n10,359\n2,10\n100,2\n1,90\n11,180\n2,20\n10,1\n100,181\n"
  with_tool(() => {
    scenarios.write_file("hoard.csv", input)
    expect run_command("hoard.csv") == reported("""
      coin  readings  average  spread  hour
      1            1    90.00    0.00  3
      2            2    15.00   10.00  1 (tie)
      10           2     0.00    2.00  12
      11           1   180.00    0.00  6
      100          2        -  179.00  ambiguous
      """)
  })
}

test "each number in a name counts, and a point or a dash is no part of one" with scenarios {
  input = """
    coin,degrees
    RRC 340/1,0
    RRC 44/10,30
    RRC 44/5,60
    RRC 44/5a,90
    RRC 44,120
    1.10,150
    1.9,180
    H-10,210
    H-2,240
    """

  with_tool(() => {
    expect run_command("", input: input) == reported("""
      coin       readings  average  spread  hour
      1.9               1   180.00    0.00  6
      1.10              1   150.00    0.00  5
      H-2               1   240.00    0.00  8
      H-10              1   210.00    0.00  7
      RRC 44            1   120.00    0.00  4
      RRC 44/5          1    60.00    0.00  2
      RRC 44/5a         1    90.00    0.00  3
      RRC 44/10         1    30.00    0.00  1
      RRC 340/1         1     0.00    0.00  12
      """)
  })
}

test "letters and Roman numerals go character by character" with scenarios {
  input = """
    coin,degrees
    a,0
    Z,30
    13,60
    12a,90
    12,120
    010,150
    9,180
    #3,210
    V,240
    IX,270
    12A,300
    """

  with_tool(() => {
    expect run_command("", input: input) == reported("""
      coin  readings  average  spread  hour
      #3           1   210.00    0.00  7
      9            1   180.00    0.00  6
      010          1   150.00    0.00  5
      12           1   120.00    0.00  4
      12A          1   300.00    0.00  10
      12a          1    90.00    0.00  3
      13           1    60.00    0.00  2
      IX           1   270.00    0.00  9
      V            1   240.00    0.00  8
      Z            1    30.00    0.00  1
      a            1     0.00    0.00  12
      """)
  })
}

test "a number in a name may be of any length" with scenarios {
  input = """
    coin,degrees
    n1000000000000000000000000000000000000000000000,0
    n999999999999999999999999999999999999999999999,90
    n999999999999999999999999999999999999999999998,180
    n7,270
    """

  with_tool(() => {
    expect run_command("", input: input) == reported("""
      coin                                             readings  average  spread  hour
      n7                                                      1   270.00    0.00  9
      n999999999999999999999999999999999999999999998          1   180.00    0.00  6
      n999999999999999999999999999999999999999999999          1    90.00    0.00  3
      n1000000000000000000000000000000000000000000000         1     0.00    0.00  12
      """)
  })
}

test "names that differ only in leading zeros stay apart, whichever row is first" with scenarios {
  rows = each("7,0\n007,180\n07,90\n7,2", "07,90\n7,2\n7,0\n007,180")
  with_tool(() => {
    expect run_command("", input: "coin,degrees\n" + rows) == reported("""
      coin  readings  average  spread  hour
      007          1   180.00    0.00  6
      07           1    90.00    0.00  3
      7            2     1.00    2.00  12
      """)
  })
}

test "numbered coins keep their order under a threshold that's given twice" with scenarios {
  input = "coin,degrees\nc10,0\nc10,90\nc9,0\nc9,89\n"
  coin_table = """
    coin  readings  average  spread  hour
    c9           2    44.50   89.00  1
    c10          2        -   90.00  ambiguous
    """

  with_tool(() => {
    expect run_command("-t 90 --threshold 90.0", input: input) == reported(coin_table, "90")
  })
}

test "numbered photographs are listed with 9 before 10, as their coins are" with scenarios {
  input = """
    coin,photo,degrees
    c10,IMG_10,2
    c10,IMG_9,181
    c10,IMG_100,358
    c9,IMG_11,91
    c9,IMG_8,0
    c9,IMG_10,1
    c2,IMG_7,60
    """

  with_tool(() => {
    expect run_command("--turn IMG_9", input: input) == reported_with_photos("""
      coin  readings  average  spread  hour
      c2           1    60.00    0.00  2
      c9           3    30.66   91.00  1
      c10          3     0.33    4.00  12 (corrected)

      coin  photo    readings  average  spread  note
      c9    IMG_8           1     0.00    0.00  -
      c9    IMG_10          1     1.00    0.00  -
      c9    IMG_11          1    91.00    0.00  odd
      c10   IMG_9           1     1.00    0.00  turned
      c10   IMG_10          1     2.00    0.00  -
      c10   IMG_100         1   358.00    0.00  -
      """)
  })
}
