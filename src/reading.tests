import ./angle { degree }
import ./coins { coin, parse, parse_with_photos, problem_with_photos }

test "a spreadsheet's export is read" {
  expect parse("\u{feff}Photo, Degrees ,COIN\r\n1.jpg, 5 ,\"RIC 4, p. 2\"\r\n,,\r\n\r\n")
    == [coin("RIC 4, p. 2", [5])]
}

test "an invisible character in a heading doesn't hide its column" {
  expect parse("coin\u{200e},degrees\na,1") == [coin("a", [1])]
  expect parse("coin,degrees,degrees\u{200b}\na,0,180") fails :bad_header
}

test "a decimal comma or a missing cell isn't taken for a reading" {
  expect parse("coin,degrees\n" + each("a,12,5", "a")) fails :bad_csv(csv.ParseError {
    line: 2,
    kind: :wrong_cell_count,
  })
}

test "each reading keeps its photograph, whose name is tidied like a coin's" {
  measured = parse_with_photos("coin, Photo,degrees\na,tray  1,10\nb,x,20\na,\u{200e}Tray 1 ,30")
  expect measured.map(found => found.readings) == [
    [
      Measurement { photo: "tray 1", angle: 10 * degree },
      Measurement { photo: "Tray 1", angle: 30 * degree },
    ],
    [Measurement { photo: "x", angle: 20 * degree }],
  ]
}

test "the photographs need one column and a name in each row, but only if they're wanted" {
  (input, problem) = each(
    ("coin,degrees\na,1", "the first row has to name the column photo, once"),
    ("coin,photo,degrees,PHOTO\na,p,1,p", "the first row has to name the column photo, once"),
    ("coin,photo,degrees\na,,1", "line 2: the photograph has no name"),
    ("coin,photo,degrees\n\na, \u{200b},1", "line 3: the photograph has no name"),
  )

  expect problem_with_photos(input) == problem
  expect parse(input) == [coin("a", [1])]
}
