// What --turn and --set-aside do, and when they are refused.
import server/scenarios { run_command }
import /src/main { hoard, refused_with, reported_with_photos, with_tool }

test "a photograph can be turned or set aside, and naming it twice counts once" with scenarios {
  with_tool(() => {
    scenarios.write_file("hoard.csv", hoard)
    expect run_command("--turn f2 --set-aside a3 --turn f2 hoard.csv") == reported_with_photos("""
      coin      readings  average  spread  hour
      as               2     0.50    1.00  12 (corrected)
      denarius         2     0.00    2.00  12
      follis           5     1.60    6.00  12 (corrected)

      coin    photo  readings  average  spread  note
      as      a1            1     0.00    0.00  -
      as      a2            1     1.00    0.00  -
      as      a3            1    91.00    0.00  set aside
      follis  f1            2     3.00    2.00  -
      follis  f2            2     2.00    2.00  turned
      follis  f3            1   358.00    0.00  -
      """)
  })
}

test "a correction applies to every coin in the photograph, and may leave no readings"
    with scenarios {
  input = """
    coin, Photo,degrees
    drachm,tray 1,200
    drachm,x,10
    obol,tray  1,90
    obol,y,92
    obol,z,94
    stater,blurred,30
    stater,blurred,210
    """

  with_tool(() => {
    expect run_command("--set-aside blurred --turn ' tray   1'", input: input)
      == reported_with_photos("""
        coin    readings  average  spread  hour
        drachm         2    15.00   10.00  1 (tie) (corrected)
        obol           3        -  178.00  ambiguous (corrected)
        stater         0        -       -  none (corrected)

        coin    photo    readings  average  spread  note
        drachm  tray 1          1    20.00    0.00  turned
        drachm  x               1    10.00    0.00  -
        obol    tray 1          1   270.00    0.00  turned, odd
        obol    y               1    92.00    0.00  -
        obol    z               1    94.00    0.00  -
        stater  blurred         2        -  180.00  set aside
        """)
  })
}

test "a photograph that's set aside has no say in which are odd" with scenarios {
  with_tool(() => {
    input = "coin,photo,degrees\na,p,0\na,q,90\na,r,1\nb,p,0\nb,r,90"
    expect run_command("--set-aside r", input: input) == reported_with_photos("""
      coin  readings  average  spread  hour
      a            2    45.00   90.00  2 (tie) (corrected)
      b            1     0.00    0.00  12 (corrected)

      coin  photo  readings  average  spread  note
      a     p             1     0.00    0.00  odd
      a     q             1    90.00    0.00  odd
      a     r             1     1.00    0.00  set aside
      b     p             1     0.00    0.00  -
      b     r             1    90.00    0.00  set aside
      """)
  })
}

test "a correction leaves alone a photograph that differs only in leading zeros" with scenarios {
  with_tool(() => {
    input = "coin,photo,degrees\na,p7,180\na,p07,2\na,p6,4\na,p7,184\na,p07,6"
    expect run_command("--turn p7", input: input) == reported_with_photos("""
      coin  readings  average  spread  hour
      a            5     3.20    6.00  12 (corrected)

      coin  photo  readings  average  spread  note
      a     p6            1     4.00    0.00  -
      a     p07           2     4.00    4.00  -
      a     p7            2     2.00    4.00  turned
      """)
  })
}

test "a name that's in no row, or is both turned and set aside, is a wrong option" with scenarios {
  unknown = "no row has a photograph of this name"
  both = "a photograph can't be both turned and set aside"
  (options, message) = each(
    ("--turn IMG_9", "{unknown}: \"IMG_9\""),
    ("--set-aside a", "{unknown}: \"a\""),
    ("--turn z --turn img_9 --set-aside y", "{unknown}: \"y\", \"z\""),
    ("--turn ' '", "{unknown}: \"\""),
    ("--turn img_9 --set-aside ' img_9\u{200b}'", "{both}: \"img_9\""),
    ("--set-aside img_9 --turn img_9 missing.csv", "{both}: \"img_9\""),
  )

  with_tool(() => {
    expect run_command(options, input: "coin,photo,degrees\na,img_9,5\n")
      == refused_with("{message}", exit_code: 2)
  })
}

test "contradictory corrections are refused before a mistake in the file is" with scenarios {
  with_tool(() => {
    expect run_command("--turn p --set-aside ' p'", input: "coin,photo,degrees\na,p,north\n")
      == refused_with("a photograph can't be both turned and set aside: \"p\"", exit_code: 2)
  })
}

test "a correction needs the column of photographs" with scenarios {
  with_tool(() => {
    expect run_command("--turn p", input: "coin,degrees\na,1\n")
      == refused_with("the first row has to name the column photo, once")
  })
}
