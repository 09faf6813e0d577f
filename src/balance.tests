// Proposes to replace each X with the term, and returns where that's refused.
fn refused_at(source: Str, term: Str) -> List<Int> {
  proposed = source.find_all_bytes("X")
    .map(start => Fix { phrase: Edit { span: Span { start, end: start + 1 }, text: term } })
  unsound(markup.read(source), proposed).map(span => span.start)
}

test "ordinary edits are accepted" {
  source = "# X\n\n*X* [X][a] <b>X</b>\n- X | X\n\n[a]: b"
  expect refused_at(source, each("two words", "GOV.UK", "(é)")).is_empty()
}

test "an edit that would start a list or a heading is refused, and the rest aren't" {
  expect refused_at("a X\n\na X\nX b X c", each("1.", "#", "-")) == [9]
}

test "an edit that would unpair emphasis is refused" {
  expect refused_at("*a X*s and X", "etc.") == [3]
}

// Says whether the markup stays the same if the first `from` in the source is replaced.
fn may_replace(source: Str, from: Str, text: Str) -> Bool {
  start = source.find_bytes(from) else panic("the case has nothing to replace")
  is_sound(markup.read(source), [Edit { span: Span { start, end: start + from.size }, text }])
}

test "an edit that would make a tag is refused" {
  expect may_replace("<1 or >2", "1", "3")
  expect not may_replace("<1 or >2", "1", "one")
}

test "emphasis may move within an edit, or go with its words" {
  expect may_replace("<b>a X</b> Y c", "X</b> Y", "Z</b>")
  expect may_replace("a X <i>*Y*</i> Z c", "X <i>*Y*</i> Z", "W")
  expect may_replace("**X *Y c***", "X *Y", "*Z")
}

test "an edit may not lose, add, swap or cross emphasis tags" {
  expect not may_replace("<b>a X</b> Y c", "X</b> Y", each("Z", "Z</i>", "Z</b></b>", "Z</b><b>"))
  expect not may_replace("<b><i>a X</i></b> Y", "X</i></b> Y", "Z</b></i>")
  expect not may_replace("a X <b>Y</b> Z c", "X <b>Y</b> Z", "</b>W<b>")
}

test "an edit may not change the emphasis of other words" {
  expect not may_replace("*X *Y c**", "X *Y", "*Z")
  expect not may_replace("*a X c*", "X", "X* *Y")
}

test "an edit may not stretch, make or undo an address or an entity outside it" {
  expect not may_replace(each("X&nbsp;now", "X…now"), "X", "gov.uk")
  expect not may_replace("a.org X", " X", "/b")
  expect not may_replace("X/a", "X", "(")
  expect not may_replace("X(/a", "X(", "Y")
  expect not may_replace("X; a", "X", "S&LT")
}
