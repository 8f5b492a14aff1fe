// What stays true as the rows are read and grouped, and why their order doesn't matter.
part of coins

// The map has all of these entries, each under its own name, and nothing else.
spec fn holds(by_name: Map<Text, Group>, entries: [Entry]) -> Bool {
  opaque
  (every name, group in by_name {
    group.readings.size > 0
      and group.readings == readings_of(name, entries)
      and group.measurements == measurements_of(name, entries)
  })
    and every entry in entries {
      any name, _ in by_name { name == entry.name }
    }
}

spec fn have_different_names(coins: [Coin]) -> Bool {
  every at in 0..coins.size {
    every earlier in 0..at { coins[earlier].name != coins[at].name }
  }
}

spec fn cells(row: [Text]) -> [List<u8>] { row.map(cell => cell.bytes) }

// The reader is as `csv.reader` made it, apart from how far it has read.
spec fn is_ready(rows: csv.Reader) -> Bool {
  rows.separator_byte() == ','
    and not rows.is_exact()
    and not rows.has_failed()
    and rows.names.size == 0
    and rows.max_cells == Size.largest()
}

proof fn one_more_entry(
  before: Map<Text, Group>,
  after: Map<Text, Group>,
  entries: [Entry],
  entry: Entry,
) {
  require holds(before, entries)
  require every name, group in after {
    had = before.get(name) else Group {}
    group.readings == had.readings + readings_of(name, [entry])
      and group.measurements == had.measurements + measurements_of(name, [entry])
      and (name == entry.name or before.has(name))
  }

  require every name, _ in before { after.has(name) }
  require any name, _ in after { name == entry.name }
  claim holds(after, entries + [entry])

  prove every name, group in after {
    group.readings.size > 0
      and group.readings == readings_of(name, entries + [entry])
      and group.measurements == measurements_of(name, entries + [entry])
  } by {
    joined_entries(name, entries, [entry])
    if not before.has(name) { filter_none(entries, each => each.name == name) }
  }
}

proof fn joined_entries(name: [u8], first: [Entry], second: [Entry]) {
  claim readings_of(name, first + second) == readings_of(name, first) + readings_of(name, second)
  claim measurements_of(name, first + second)
    == measurements_of(name, first) + measurements_of(name, second)
}

proof fn entries_are_reordered(
  header: [List<u8>],
  rows: [List<List<u8>>],
  shuffled: [List<List<u8>>],
  with_photos: Bool,
) {
  require is_permutation(rows, shuffled)
  claim is_permutation(
    entries_below(header, rows, with_photos),
    entries_below(header, shuffled, with_photos),
  )

  present_entries(header, rows, with_photos)
}

// This puts the entries in terms of `filter` and `map`, which are known to keep a permutation. The
// empty entry is never used.
proof fn present_entries(header: [List<u8>], rows: [List<List<u8>>], with_photos: Bool) {
  claim entries_below(header, rows, with_photos)
    == rows
      .filter(row => entry_in(header, row, with_photos) is not none)
      .map(row => entry_in(header, row, with_photos)
        else Entry { name: [], reading: 0, measurement: none })

  if rows.size > 0 { present_entries(header, rows[..rows.size - 1], with_photos) }
}

proof fn groups_are_reordered(coins: [Coin], entries: [Entry], others: [Coin], shuffled: [Entry]) {
  require are_grouped(coins, entries),
    are_grouped(others, shuffled),
    is_permutation(entries, shuffled)
  claim are_alike(coins, others)

  // Each coin of the first file is in the second.
  names_are_kept(coins, entries, others, shuffled)

  // The same holds the other way round, and both lists are sorted, so they have the same names.
  names_are_kept(others, shuffled, coins, entries)
  names = coins.map(coin => coin.name)
  other_names = others.map(coin => coin.name)
  same_members_sorted(names, other_names, (a, b) => catalog.comes_before(a, b))

  prove every at in 0..coins.size {
    is_permutation(coins[at].readings, others[at].readings)
      and is_permutation(coins[at].measurements, others[at].measurements)
  } by {
    readings_are_reordered(coins[at].name, entries, shuffled)
  }
}

proof fn names_are_kept(coins: [Coin], entries: [Entry], others: [Coin], shuffled: [Entry]) {
  require are_grouped(coins, entries),
    are_grouped(others, shuffled),
    is_permutation(entries, shuffled)
  claim every coin in coins {
    any other in others { other.name == coin.name }
  }
}

proof fn readings_are_reordered(name: [u8], entries: [Entry], shuffled: [Entry]) {
  require is_permutation(entries, shuffled)
  claim is_permutation(readings_of(name, entries), readings_of(name, shuffled))
  claim is_permutation(measurements_of(name, entries), measurements_of(name, shuffled))

  present_measurements(entries.filter(entry => entry.name == name))

  // Both sides then filter and map their entries in the same way.
  present_measurements(shuffled.filter(entry => entry.name == name))
}

// This does for measurements what `present_entries` does for entries.
proof fn present_measurements(entries: [Entry]) {
  claim entries.filter_map(entry => entry.measurement)
    == entries
      .filter(entry => entry.measurement is not none)
      .map(entry => entry.measurement else Measurement { photo: "", reading: 0 })

  if entries.size > 0 { present_measurements(entries[..entries.size - 1]) }
}
