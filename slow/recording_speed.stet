// Checks the README's figure for how much longer a recording gather takes than `gather`, from
// nothing selected to everything. It takes about a minute, and needs a quiet machine:
//
//     stet build slow/recording_speed.stet -o tmp/recording_speed && tmp/recording_speed
import grouping
import random

const size = 10_000_000
const promised_ratio = 12.0

// Returns the milliseconds that an operation takes on a fresh copy of the input.
fn time(input: [Int], edit items: [Int], operation: fn(edit [Int])) -> F64 {
  items.copy_from(input)
  start = Clock.monotonic()
  operation(edit items)
  (Clock.monotonic() - start).float_seconds() * 1000.0
}

// Returns the best of seven times for gathering the numbers below `limit`, and for recording them.
// The calls take turns, so that a busy moment slows both.
fn time_both(input: [Int], limit: Int, scratch_size: Size) -> (F64, F64) {
  var items = copy input, record = List.filled(size, -1), scratch = List.filled(scratch_size, -1)
  var gathering = F64.infinity(), recording = F64.infinity()
  for _ in 0..7 {
    gathered = time(input, edit items, (edit numbers) => {
      grouping.gather_with(edit numbers, numbers.size / 2, edit scratch, n => n < limit)
    })

    recorded = time(input, edit items, (edit numbers) => {
      _ = grouping.gather_recording_with(
        edit numbers,
        numbers.size / 2,
        edit record,
        edit scratch,
        n => n < limit,
      ) catch fault {
        panic("{fault}")
      }
    })

    gathering = min(gathering, gathered)
    recording = min(recording, recorded)
  }

  (gathering, recording)
}

// Prints the times for numbers below 1,000, and returns the highest ratio.
fn print_rows(name: Str, input: [Int]) -> F64 {
  var highest = 0.0
  for limit in [0, 1, 30, 250, 500, 750, 970, 999, 1000] {
    var row = "{name}, {F64(limit) / 10.0}%".pad_end(16)
    for scratch_size in [0, size / 8, size] {
      (gathering, recording) = time_both(input, limit, scratch_size)
      ratio = recording / gathering
      highest = max(highest, ratio)
      for figure in [gathering, recording, ratio] { row.add(figure.to_fixed(1).pad_start(7)) }
    }

    Console.print(row)
  }

  highest
}

fn main() -> u8 {
  var rng = random.new(1)
  shuffled = List.filled_by(size, _ => Int(rng.below(1000)))
  Console.print("Gathering (ms), recording (ms) and their ratio, with scratch of 0, n/8 and n")

  // In a sorted list little has to move, which is where `gather` is fastest.
  highest = max(print_rows("shuffled", shuffled), print_rows("sorted", shuffled.sorted()))
  Console.print("The highest ratio is {highest.to_fixed(1)}, and the README says {promised_ratio}.")
  if highest <= promised_ratio { 0 } else { 1 }
}
