// Why a file of readings is refused.
import csv
import ./angle

pub type Problem =
  | not_utf8(line: Size)
  | no_readings
  | bad_header
  | no_photo_column
  | bad_csv(csv.ParseError)
  | open_quote(line: Size)
  | no_name(line: Size)
  | no_photo(line: Size)
  | ditto_name(line: Size)
  | ditto_photo(line: Size)
  | bad_reading(line: Size, cell: Text, reason: angle.ParseError)

pub fn Problem.message(self) -> Text {
  match self {
    :not_utf8(line) => "line {line}: the input isn't UTF-8 text"
    :no_readings => "the input has no readings"
    :bad_header => "the first row has to name these two columns, once each: coin,degrees"
    :no_photo_column => "the first row has to name the column photo, once"
    :bad_csv(error) => "line {error.line}: {error.kind.message()}"
    :open_quote(line) =>
      "line {line}: a quote isn't closed on this line, and each row has to be one line"
    :no_name(line) => "line {line}: the coin has no name"
    :no_photo(line) => "line {line}: the photograph has no name"
    :ditto_name(line) => "line {line}: a ditto mark isn't a name, so write out the coin's"
    :ditto_photo(line) => "line {line}: a ditto mark isn't a name, so write out the photograph's"
    :bad_reading(line, cell, reason) => "line {line}: the reading \"{cell}\" {reason.message}"
  }
}
