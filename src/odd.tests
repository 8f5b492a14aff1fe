import ./arc { Readings }
import ./model

fn odd_among(photos: [Readings], limit: Limit) -> List<Bool> {
  spans = photos.map(readings => arc.shortest(readings))
  peers = Peers(spans, limit)
  spans.map(span => peers.is_odd(span))
}

// Commas part the photographs. The answer has the readings of the odd ones.
fn odd_in(degrees: Str) -> Text {
  typed = degrees.split_text(", ").list()
  photos: List<Readings> = typed.map(photo => photo.words().map(word => angle.parse(word)))
  var found = List<Text>()
  for at, is_odd in odd_among(photos, 30 * degree) {
    if is_odd { found.push(typed[at]) }
  }

  found.join(", ")
}

expect limit_for(150 * degree) == 30 * degree
expect limit_for(20 * degree) == 20 * degree

expect odd_in("0, 1, 91") == "91"
expect odd_in("90") == ""

test "two photographs that disagree are both odd, and the last place decides" {
  expect odd_in("345, 15") == "345, 15"
  expect odd_in("345, 14.99999999999999999999") == ""
  expect odd_in("350 5, 335") == "350 5, 335"
  expect odd_in("350 5, 335.00000000000000000001") == ""
}

test "disagreeing with just half of the others isn't odd" {
  expect odd_in("0, 15, 30") == ""
  expect odd_in("0, 1, 2, 180, 181") == "180, 181"
  expect odd_in("0, 1, 180, 181") == "0, 1, 180, 181"
}

test "a photograph that disagrees with itself disagrees with all the others" {
  expect odd_in("0 30") == "0 30"
  expect odd_in("0 30, 15") == "0 30, 15"
  expect odd_in("0 30, 15, 16") == "0 30"
}

// Steps of 5 degrees, give or take the last place, often put a spread right at the limit.
type Step = Int where -5 <= it <= 5
type Nudge = Int where -1 <= it <= 1
type Center = Int where -72 <= it <= 72
type LimitStep = Int where 1 <= it <= 6
type Steps = List<(Step, Nudge)> where 1 <= it.size <= 3

test "the same photographs are odd as when every pair is compared" (
  steps: List<Steps>,
  center: Center,
  limit_step: LimitStep,
) {
  limit: Limit = degree * 5 * limit_step
  photos: List<Readings> = steps.map(
    photo => photo.map(
      ((step, nudge)) => Angle((degree * 5 * (center + step) + nudge).floor_mod(full_turn))
    )
  )
  plain = photos.map(readings => readings.map(reading => i128(reading)))
  expect odd_among(photos, limit)
    == List.filled_by(photos.size, at => model.is_odd(plain, at, limit))
}
