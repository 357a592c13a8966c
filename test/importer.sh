#!/bin/sh
# A program that adds the package mustn't have to prove it again. That would take minutes, and fail
# for a test like this one, which keeps state and could overflow. It happens if a `pub` function has
# a `proved require`, or if grouping.stet has a `must` line.
set -e

package=$PWD
folder=$(mktemp -d)
trap 'rm -rf "$folder"' EXIT

stet new "$folder/app" tool empty
cd "$folder/app"
stet add "$package" local/grouping
cat > src/main.stet <<'END'
import local/grouping

fn main() {
  var numbers = [7, 2, 9, 4, 3, 8, 6], total = 0
  grouping.group<Int, 3>(edit numbers, number => {
    total += number
    number * number % 3
  })

  grouping.gather(edit numbers, 7, number => number * number < total)
  Console.print("{numbers}")

  var marks = [0, 6]
  grouping.gather_rows(edit numbers, [0, 2], 7)
  grouping.follow(edit marks, 7, [0, 2], 7)
  grouping.put_back(edit numbers, [0, 2], 7)
  grouping.follow_back(edit marks, 7, [0, 2], 8) catch fault {
    if fault is :position_outside { Console.print("{numbers} {marks} {fault}") }
  }

  var record = [-1; 3]
  grouping.gather_recording(edit numbers, 0, edit record, number => number * number < 10)
  _ = grouping.gather_recording(edit numbers, 0, edit record[2..], number => {
    total += number
    total > 60
  }) catch grouping.RecordTooSmall { selected } {
    Console.print("{numbers} {record[..2]} {selected}")
  }
}
END

stet check --fix
stet prove --time-limit 100
test "$(stet run)" = "[9, 7, 8, 3, 6, 2, 4]
[9, 7, 8, 3, 6, 2, 4] [5, 4] the position is outside the list
[3, 2, 9, 7, 8, 6, 4] [3, 5] 3"

# A program whose own claim rests on the package does prove it again, and that has to go through.
# slow/claims.sh does the same for every call.
cat > src/main.stet <<'END'
import local/grouping

fn put_even_first(edit numbers: [Int]) -> Size {
  claim result <= numbers.size

  grouping.group<Int, 2>(edit numbers, number => number & 1)[1]
}

fn main() {
  var numbers = Env.args().map(word => word.size)
  Console.print("{put_even_first(edit numbers)}")
}
END

stet check --fix
stet prove --thorough
