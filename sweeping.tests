import random

spec fn smaller_side(answers: [Bool]) -> Int {
  min(answers.count(passes => passes), answers.count(passes => not passes))
}

// Each doubling of the number of blocks adds a level of joins, which may move all the items.
fn partition_in_few_blocks(edit answers: [Bool]) {
  tested claim 1 <= sweep_block.calls.size <= 2 + smaller_side(old answers) / 8000

  _ = separate(edit answers[0..], edit answers[..0], :fewer, passes => passes)
}

// Stretches that could each fill a block, and have all their rare answers in a burst at the start.
fn bursts(rare: Bool, burst_size: Size, percent: Int, seed: u32) -> List<Bool> {
  var rng = random.new(seed), answers = List<Bool>()
  for _ in 0..10 {
    end = answers.size + permuting.capacity + rng.below(100) * batch_size
    for _ in 0..burst_size {
      answers.push(if rng.below(100) < percent { rare } else { not rare })
    }

    answers.grow_to(end, not rare)
  }

  answers
}

// A list this long is too slow for the 200 runs that a test with parameters gets.
test "partition's blocks are as few as its smaller side allows, wherever that side's items are" {
  burst_size = each(10, 40, 64, 300, 5000, 15_000)
  var answers = bursts(each(false, true), burst_size, each(60, 100), each(1, 2))
  partition_in_few_blocks(edit answers)
}
