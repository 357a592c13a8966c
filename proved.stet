// This file is only here for its claims, and the package's users can't import it.
//
// A caller's test may allocate, so the functions that take one can't claim that they never do.
// These give them a test that doesn't.
import ./grouping

pub fn group_by_length(edit words: [Text]) {
  claim never allocates

  grouping.group<Text, 3>(edit words, word => min(word.size, 2))
}

pub fn put_empty_first(edit words: [Text]) {
  claim never allocates

  grouping.partition(edit words, word => word.is_empty())
}

pub fn gather_empty_words(edit words: [Text]) {
  claim never allocates

  grouping.gather(edit words, words.size / 2, word => word.is_empty())
}
