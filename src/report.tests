const threshold: Threshold = 150 * angle.degree

fn row_for(degrees: Str) -> Text {
  readings = degrees.words().map(word => angle.parse(word))
  coin_row(Coin { name: "a", readings }, threshold).join("|")
}

expect row_for("359 1") == "a|2|0.00|2.00|12"
expect row_for("10 20") == "a|2|15.00|10.00|1 (tie)"
expect row_for("2 181.5 0") == "a|3|-|180.50|ambiguous"

test "a printed average stays within its hour, and below 360" {
  expect row_for("14.999") == "a|1|14.99|0.00|12"
  expect row_for("15.001") == "a|1|15.00|0.00|1"
  expect row_for("359.999") == "a|1|359.99|0.00|12"
}

// The rules below every report. The tests of the whole command expect these too.
pub fn expected_rules(stated: Str) -> Text {
  """
    Angles are in clockwise degrees, and are printed rounded down.
    Spread: the shortest arc that holds all of a coin's readings.
    Ambiguous: a coin with a spread of {stated} or more gets no hour.
    Tie rule: an average exactly halfway takes the clockwise hour (15 is 1, 345 is 12).

    """
}

test "the report states the tie rule and the threshold" {
  expect write([Coin { name: "denarius", readings: [0] }], angle.parse("120.125")) == """
    coin      readings  average  spread  hour
    denarius         1     0.00   0.000  12

    {expected_rules("120.125")}
    """
}

test "a printed spread reaches the printed threshold just if the coin is ambiguous" (
  drawn: Threshold,
) {
  var unit = angle.degree
  for places in 0..=20 {
    // This has exactly that many places, since its last digit is 1.
    limit = Threshold((drawn - 1) / unit / 10 * 10 * unit + unit)
    for spread in [limit - 1, limit, limit + 1] {
      lines = write([Coin { name: "a", readings: [0, Angle(spread)] }], limit).lines()
      cells = lines[1].words().list()
      stated = lines[5].words().list()[7]
      expect (angle.parse(cells[3]) >= angle.parse(stated)) == (cells[4] == "ambiguous")
      expect cells[3].cut('.').1?.size == max(2, places)
    }

    unit /= 10
  }
}

test "a name can't add a row or control the terminal" {
  expect write([Coin { name: "a\nb\u{1b}", readings: [0] }], threshold)
    .contains("a\u{fffd}b\u{fffd}")
}

type Length = Int where 1 <= it <= 2000
type Lengths = List<Length> where it.size <= 8

test "a coin's line has its cells, and little else, however long the other names are" (
  lengths: Lengths,
) {
  letter = each("x", "\u{9322}")  // The second is two columns wide.
  measured = lengths.map(length => Coin<Angle> { name: letter.repeat(length), readings: [0] })
  lines = write(measured, threshold).lines()
  expect lines[0].words().list() == ["coin", "readings", "average", "spread", "hour"]
  for at, coin in measured {
    expect lines[at + 1].words().list() == [coin.name, "1", "0.00", "0.00", "12"]
    expect lines[at + 1].size - coin.name.size < 500
  }

  expect lines[measured.size + 1] == ""
}

test "the columns are lined up unless a name has over 200 characters" {
  short = Coin<Angle> { name: "a", readings: [0] }
  widest = write([short, Coin { name: "é".repeat(200), readings: [0] }], threshold)
  too_wide = write([short, Coin { name: "é".repeat(201), readings: [0] }], threshold)
  expect widest.lines()[1] == "a".pad_end(200) + "         1     0.00    0.00  12"
  expect too_wide.lines()[1] == "a  1  0.00  0.00  12"
}
