#!/bin/sh
# A program that adds the package has to be able to rest its own claims on each call. Stet then
# proves the package for that program's types and tests, and not always as it does here.
#
# Run this from the package's folder. It takes a few minutes the first time.
set -e

package=$PWD
folder=$(mktemp -d)
trap 'rm -rf "$folder"' EXIT

stet new "$folder/app" tool empty
cd "$folder/app"
stet add "$package" local/grouping
cat > src/main.stet <<'END'
import local/grouping

data Row { key: Int, title: Text }

fn group(edit rows: [Row], edit scratch: [Row]) -> Size {
  claim result <= rows.size
  claim never panics except ["deep recursion"]

  grouping.group<Row, 6>(edit rows, row => row.key.floor_mod(6))
  grouping.group_with<Row, 100>(edit rows, edit scratch, row => row.key.floor_mod(100))[1]
}

fn partition(edit rows: [Row], edit scratch: [Row]) -> Size {
  claim result <= rows.size
  claim never panics except ["deep recursion"]

  grouping.partition(edit rows, row => row.key > 3)
  grouping.partition_with(edit rows, edit scratch, row => row.title.is_empty())
}

fn gather(edit rows: [Row], edit scratch: [Row]) -> Size {
  claim result <= rows.size
  claim never panics except ["deep recursion"]

  span = grouping.gather(edit rows, rows.size / 2, row => row.key > 3)
  grouping.gather_with(edit rows, span.start, edit scratch, row => row.title.is_empty()).end
}

fn rotate(edit keys: [Int], edit scratch: [Int]) -> Size {
  claim result <= keys.size
  claim never panics

  moved_to = grouping.rotate(edit keys, keys.size / 3)
  grouping.rotate_with(edit keys, moved_to, edit scratch)
}

fn move_rows(edit rows: [Row], selected: [Int], edit scratch: [Row]) -> Size
    fails grouping.MoveError {
  claim if succeeds { result <= rows.size } else { identical(rows, old rows) }
  claim never panics except ["deep recursion", grouping.gather_rows_with]

  grouping.gather_rows(edit rows, selected, 0)
  grouping.gather_rows_with(edit rows, selected, 0, edit scratch).end
}

fn undo(edit rows: [Row], edit marks: [Int], selected: [Int], edit scratch: [Row])
    fails grouping.MoveError {
  claim if succeeds { every mark in marks { 0 <= mark < rows.size } }
  claim never panics except ["deep recursion"]

  grouping.follow(edit marks, rows.size, selected, 0)
  grouping.put_back(edit rows, selected, 0)
  grouping.put_back_with(edit rows, selected, 0, edit scratch)
  grouping.follow_back(edit marks, rows.size, selected, 0)
}

fn record(edit rows: [Row], edit selected: [Int], edit scratch: [Row]) -> Size
    fails grouping.MoveError | grouping.RecordTooSmall {
  claim if succeeds { result <= selected.size }
  claim never panics except ["deep recursion", grouping.gather_rows_with]

  grouping.gather_recording(edit rows, 0, edit selected, row => row.key > 3)
  span = grouping.gather_recording_with(edit rows, 0, edit selected, edit scratch, row => {
    row.title.is_empty()
  })

  span.end - span.start
}

fn main() {
  var rows = Env.args().map(word => Row { key: word.size, title: "{word.size}" })
  var keys = rows.map(row => row.key), spare_rows = copy rows, spare_keys = copy keys
  Console.print("{group(edit rows, edit spare_rows)}")
  Console.print("{partition(edit rows, edit spare_rows)}")
  Console.print("{gather(edit rows, edit spare_rows)}")
  Console.print("{rotate(edit keys, edit spare_keys)}")
  Console.print("{move_rows(edit rows, keys, edit spare_rows)}")
  undo(edit rows, edit spare_keys, keys, edit spare_rows)
  Console.print("{record(edit rows, edit spare_keys, edit spare_rows)}")
}
END

stet check --fix
stet prove --thorough
