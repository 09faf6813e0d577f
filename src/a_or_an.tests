test "a stem gets no guess if the rest of its word could change it" {
  expect guess_unfinished(each("e", "o", "On", "h", "B")) is none
  expect guess_unfinished(each("a", "ea", "of")) == :an
  expect guess_unfinished(each("b", "Be")) == :a
}

test "a term may end with an article that isn't surely its last word" {
  sure = each("a", "for a", "for (a")
  expect last_word_of(sure) == :a and may_end_with(sure, :a) == true
  doubtful = each("Band A", "yes,a")
  expect last_word_of(doubtful) is none and may_end_with(doubtful, :a) == true
  other = each("visa", "n/a")
  expect last_word_of(other) is none and may_end_with(other, :a) == false
}
