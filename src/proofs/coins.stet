// What stays true as the rows are read and grouped.
part of coins

// The map has all of these entries, each under its own name, and nothing else.
spec fn holds(by_name: Map<Text, List<Angle>>, entries: [Entry]) -> Bool {
  opaque
  (every name, readings in by_name { readings.size > 0 and readings == readings_of(name, entries) })
    and every entry in entries {
      any name, _ in by_name { name == entry.name }
    }
}

spec fn cells(row: [Text]) -> [List<u8>] { row.map(cell => cell.bytes) }

// The reader is as `csv.reader` made it, apart from how far it has read.
spec fn is_ready(rows: csv.Reader) -> Bool {
  rows.separator_byte() == ','
    and not rows.is_exact()
    and not rows.has_failed()
    and rows.names.size == 0
    and rows.max_cells == Size.largest()
}

proof fn one_more_entry(
  before: Map<Text, List<Angle>>,
  after: Map<Text, List<Angle>>,
  entries: [Entry],
  entry: Entry,
) {
  require holds(before, entries)
  require every name, readings in after {
    readings == (before.get(name) else []) + if name == entry.name { [entry.reading] } else { [] }
      and (name == entry.name or before.has(name))
  }

  require every name, _ in before { after.has(name) }
  require any name, _ in after { name == entry.name }
  claim holds(after, entries + [entry])
}
