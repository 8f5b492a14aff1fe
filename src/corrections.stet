// Which photographs the user chose to turn or to set aside.
import ./coins { Coin }

pub type Correction = kept | turned | set_aside

// The names are tidied and in order, so it doesn't matter how or in what order they were given.
pub type Corrections { turned: Set<Text>, set_aside: Set<Text> }

pub type WrongNames = contradictory(List<Text>) | unknown(List<Text>)

pub fn WrongNames.message(self) -> Text {
  match self {
    :contradictory(names) => "a photograph can't be both turned and set aside: {quoted(names)}"
    :unknown(names) => "no row has a photograph of this name: {quoted(names)}"
  }
}

pub fn Corrections.new(to_turn: [Text], to_set_aside: [Text]) -> Corrections {
  turned = Set.of(tidied(to_turn))
  set_aside = Set.of(tidied(to_set_aside))
  both = turned.filter(name => set_aside.has(name))
  if not both.is_empty() { fail WrongNames.contradictory(both.keys()) }
  Corrections { turned, set_aside }
}

pub fn Corrections.for_photo(self, name: Str) -> Correction {
  if @turned.has(name) { :turned } else if @set_aside.has(name) { :set_aside } else { :kept }
}

// A mistyped name would otherwise leave its photograph as it was, without a word.
pub fn Corrections.refuse_unknown(self, measured: [Coin]) {
  var unseen = @turned.union(@set_aside)
  for coin in measured {
    for each in coin.measurements { _ = unseen.swap_remove(each.photo) }
  }

  if not unseen.is_empty() { fail WrongNames.unknown(unseen.keys().sorted()) }
}

// A name that can't be seen becomes the empty one, which no row has.
fn tidied(typed: [Text]) -> List<Text> {
  var names: List<Text> = typed.map(name => coins.name_in(name) else "")
  names.sort()
  names.dedup()
  names
}

fn quoted(names: [Text]) -> Text { names.map(name => "\"{name}\"").join(", ") }
