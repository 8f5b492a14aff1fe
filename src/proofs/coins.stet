// Why the order of the rows doesn't matter, and what stays true as they're read and grouped.
part of coins

// These are the same coins in the same order, though each one's readings may be in another.
pub spec fn are_alike<R: Reading>(coins: [Coin<R>], others: [Coin<R>]) -> Bool {
  coins.size == others.size and every at, coin in coins {
    coin.name == others[at].name and is_permutation(coin.readings, others[at].readings)
  }
}

// Reordering the rows of a valid file leaves it valid, and only reorders each coin's readings.
pub proof fn order_is_ignored<R: Reading>(
  input: [u8],
  coins: [Coin<R>],
  shuffled: [u8],
  others: [Coin<R>],
) {
  require is_valid<R>(input), file_format.is_reordering(input, shuffled)
  claim is_valid<R>(shuffled)
  claim if are_grouped(coins, entries_in<R>(input))
      and are_grouped(others, entries_in<R>(shuffled)) {
    are_alike(coins, others)
  }

  header = rows_in(input)[0]
  entries_are_reordered<R>(header, rows_in(input)[1..], rows_in(shuffled)[1..])
  if are_grouped(coins, entries_in<R>(input)) and are_grouped(others, entries_in<R>(shuffled)) {
    groups_are_reordered(coins, entries_in<R>(input), others, entries_in<R>(shuffled))
  }
}

// The map has all of these entries, each under its own name, and nothing else.
spec fn holds<R: Reading>(by_name: Map<Text, List<R>>, entries: [Entry<R>]) -> Bool {
  opaque
  (every name, readings in by_name { readings.size > 0 and readings == readings_of(name, entries) })
    and every entry in entries {
      any name, _ in by_name { name == entry.name }
    }
}

spec fn have_different_names<R: Reading>(coins: [Coin<R>]) -> Bool {
  every at in 0..coins.size {
    every earlier in 0..at { coins[earlier].name != coins[at].name }
  }
}

proof fn one_more_entry<R: Reading>(
  before: Map<Text, List<R>>,
  after: Map<Text, List<R>>,
  entries: [Entry<R>],
  entry: Entry<R>,
) {
  require holds(before, entries)
  require every name, readings in after {
    had = before.get(name) else []
    readings == had + readings_of(name, [entry]) and (name == entry.name or before.has(name))
  }

  require every name, _ in before { after.has(name) }
  require any name, _ in after { name == entry.name }
  claim holds(after, entries + [entry])

  prove every name, readings in after {
    readings.size > 0 and readings == readings_of(name, entries + [entry])
  } by {
    if not before.has(name) { filter_none(entries, each => each.name == name) }
  }
}

proof fn entries_are_reordered<R: Reading>(
  header: [List<u8>],
  rows: [List<List<u8>>],
  shuffled: [List<List<u8>>],
) {
  require is_permutation(rows, shuffled)
  claim is_permutation(entries_below<R>(header, rows), entries_below<R>(header, shuffled))

  if entries_below<R>(header, rows + shuffled).first() is some(filler) {
    present_entries(header, rows, filler)
    present_entries(header, shuffled, filler)
  }
}

// This puts the entries in terms of `filter` and `map`, which are known to keep a permutation. The
// filler is never used, so any entry will do.
proof fn present_entries<R: Reading>(header: [List<u8>], rows: [List<List<u8>>], filler: Entry<R>) {
  claim entries_below<R>(header, rows)
    == rows
      .filter(row => entry_in<R>(header, row) is not none)
      .map(row => entry_in<R>(header, row) else filler)

  if rows.size > 0 { present_entries(header, rows[..rows.size - 1], filler) }
}

proof fn groups_are_reordered<R: Reading>(
  coins: [Coin<R>],
  entries: [Entry<R>],
  others: [Coin<R>],
  shuffled: [Entry<R>],
) {
  require are_grouped(coins, entries),
    are_grouped(others, shuffled),
    is_permutation(entries, shuffled)
  claim are_alike(coins, others)

  // Each coin of the first file is in the second.
  names_are_kept(coins, entries, others, shuffled)

  // The same holds the other way round, and both lists are sorted, so they have the same names.
  names_are_kept(others, shuffled, coins, entries)
  names = coins.map(coin => coin.name)
  other_names = others.map(coin => coin.name)
  same_members_sorted(names, other_names, (a, b) => catalog.comes_before(a, b))

  prove every at in 0..coins.size { is_permutation(coins[at].readings, others[at].readings) } by {
    readings_are_reordered(coins[at].name, entries, shuffled)
  }
}

proof fn names_are_kept<R: Reading>(
  coins: [Coin<R>],
  entries: [Entry<R>],
  others: [Coin<R>],
  shuffled: [Entry<R>],
) {
  require are_grouped(coins, entries),
    are_grouped(others, shuffled),
    is_permutation(entries, shuffled)
  claim every coin in coins {
    any other in others { other.name == coin.name }
  }
}

proof fn readings_are_reordered<R: Reading>(name: [u8], entries: [Entry<R>], shuffled: [Entry<R>]) {
  require is_permutation(entries, shuffled)
  claim is_permutation(readings_of(name, entries), readings_of(name, shuffled))
}
