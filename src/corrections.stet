// Which photographs the user chose to turn or to set aside.
import ./coins { Coin }
import ./reading { Measurement }
import ./spelling

part proofs/corrections

pub type Correction = kept | turned | set_aside

// The names are tidied and in order, so it doesn't matter how or in what order they were given.
pub type Corrections { turned: Set<Text>, set_aside: Set<Text> }

pub type WrongNames = contradictory(List<Text>) | unknown(List<Text>)

pub fn WrongNames.message(self) -> Text {
  match self {
    :contradictory(names) => "a photograph can't be both turned and set aside: {quoted(names)}"
    :unknown(names) => "no row has a photograph of this name: {quoted(names)}"
  }
}

pub fn Corrections.new(to_turn: [Text], to_set_aside: [Text]) -> Corrections {
  claim fails == any photo in tidied(to_turn) { tidied(to_set_aside).has(photo) }

  // No photograph is turned or set aside unless it was named for that, and each that was named is.
  claim if succeeds {
    every photo: Text {
      (result.for_photo(photo) == :turned) == tidied(to_turn).has(photo)
        and (result.for_photo(photo) == :set_aside) == tidied(to_set_aside).has(photo)
    }
  }

  turned = Set.of(tidied(to_turn))
  set_aside = Set.of(tidied(to_set_aside))
  both = turned.filter(name => set_aside.has(name))
  if not both.is_empty() { fail WrongNames.contradictory(both.keys()) }
  Corrections { turned, set_aside }
}

spec fn are_same_names(typed: [Text], retyped: [Text]) -> Bool {
  (every name in typed { retyped.has(name) }) and every name in retyped { typed.has(name) }
}

pub fn Corrections.for_photo(self, name: Str) -> Correction {
  if @turned.has(name) { :turned } else if @set_aside.has(name) { :set_aside } else { :kept }
}

// A mistyped name would otherwise leave its photograph as it was, without a word.
pub fn Corrections.refuse_unknown(self, measured: [Coin<Measurement>]) {
  claim succeeds == @are_all_in(measured)

  var unseen = @turned.union(@set_aside)
  for at, coin in measured {
    invariant every photo: Text {
      unseen.has(photo) == (@for_photo(photo) != :kept and not is_in_a_row(photo, measured[..at]))
    }

    spec before = unseen
    for done, each in coin.readings {
      invariant every photo: Text {
        unseen.has(photo)
          == (before.has(photo) and every seen in coin.readings[..done] { seen.photo != photo })
      }

      _ = unseen.swap_remove(each.photo)
    }
  }

  if not unseen.is_empty() { fail WrongNames.unknown(unseen.keys().sorted()) }
}

pub spec fn Corrections.are_all_in(self, measured: [Coin<Measurement>]) -> Bool {
  every photo: Text { @for_photo(photo) == :kept or is_in_a_row(photo, measured) }
}

spec fn is_in_a_row(photo: [u8], measured: [Coin<Measurement>]) -> Bool {
  any coin in measured {
    any each in coin.readings { each.photo == photo }
  }
}

// A name that can't be seen becomes the empty one, which no row has.
fn tidied(typed: [Text]) -> List<Text> {
  claim result.strictly_sorted((a, b) => a < b)
  claim every name in typed { result.has(spelling.name_in(name) else "") }
  claim every photo in result {
    any name in typed { photo == (spelling.name_in(name) else "") }
  }

  var names: List<Text> = typed.map(name => spelling.name_in(name) else "")
  names.sort()
  names.dedup()
  names
}

fn quoted(names: [Text]) -> Text { names.map(name => "\"{name}\"").join(", ") }
