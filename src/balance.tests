// Proposes to replace each X with the term, and returns where that's refused.
fn refused_at(source: Str, term: Str) -> List<Int> {
  proposed = source.find_all_bytes("X")
    .map(start => { Edit { span: Span { start, end: start + 1 }, text: term } })
  unsound(markup.read(source), proposed).map(span => span.start)
}

test "ordinary edits are accepted" {
  source = "# X\n\n*X* [X][a] <b>X</b>\n- X | X\n\n[a]: b"
  expect refused_at(source, each("two words", "GOV.UK", "(é)")).is_empty()
}

test "an edit that would start a list or a heading is refused, and the rest aren't" {
  expect refused_at("a X\n\na X\nX b X c", each("1.", "#", "-")) == [9]
}

test "an edit that would unpair emphasis is refused" {
  expect refused_at("*a X*s and X", "etc.") == [3]
}

test "an edit that would make a tag is refused" {
  expect has_same_markup(markup.read("<1 or >2"), "<3 or >2")
  expect not has_same_markup(markup.read("<1 or >2"), "<one or >2")
}
