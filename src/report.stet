// Writes the table of results, and the rules that they follow.
import unicode
import ./angle { Angle }
import ./axis { Threshold }
import ./coins { Coin }
import ./hour

type Degrees = Decimal(2)

const hundredth: i128 = angle.degree / 100

pub fn write(measured: [Coin], threshold: Threshold) -> Text {
  var rows: List<List<Text>> = [["coin", "readings", "average", "spread", "hour"]]
  for coin in measured { rows.push(row(coin, threshold)) }

  unicode.format_table(rows, [:left, :right, :right, :right, :left]) + "\n" + legend(threshold)
}

fn row(coin: Coin, threshold: Threshold) -> List<Text> {
  estimate = axis.estimate(coin.readings, threshold)
  average = estimate.axis.map(found => "{rounded_down(found.average)}") else "-"
  verdict = match estimate.axis {
    none => "ambiguous"
    some(found) if found.is_tie => "{found.hour} (tie)"
    some(found) => "{found.hour}"
  }

  [coin.name, "{coin.readings.size}", average, "{rounded_down(estimate.spread)}", verdict]
}

// Rounding to the nearest would print 14.999 as 15.00 beside twelve o'clock, against the tie rule.
fn rounded_down(amount: Angle) -> Degrees {
  claim 0 <= amount - result.units * hundredth < hundredth
  claim hour.nearest(result.units * hundredth) == hour.nearest(amount)

  Degrees.units(Int(amount / hundredth))
}

fn legend(threshold: Threshold) -> Text {
  """
    Angles are in clockwise degrees, and are printed rounded down.
    Spread: the shortest arc that holds all of a coin's readings.
    Ambiguous: a coin with a spread of {angle.format(threshold)} or more gets no hour.
    Tie rule: an average exactly halfway takes the clockwise hour (15 is 1, 345 is 12).

    """
}
