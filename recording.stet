// Turns a caller's test into a move's rows, without moving any item.

import ./rows { ask }

// Writes the rows that pass the test at the start of the record, as far as it has room. Returns how
// many passed in all.
pub fn record_rows<T: Any, E>(
  items: [T],
  edit record: [Int],
  is_selected: fn(T) -> Bool fails E,
) -> Size fails E {
  var selected: Size = 0
  for row, item in items {
    if not ask(item, is_selected) { continue }
    if selected < record.size { record[selected] = row }
    selected += 1
  }

  selected
}
