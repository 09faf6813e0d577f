// Cuts from the start of "of" to the end of the space after "course".
fn without_phrase(source: Str) -> Text? {
  start = source.find_bytes("of") else panic("the case has no phrase")
  last = source.find_bytes("course") else panic("the case has no phrase")
  end = last + 1 + (source[last..].find_in(ascii_set(" \n")) else panic("the case has no gap"))
  before = source[..start].bytes
    .find_last_where(c => c is ' ' | '\n')
    .map(at => Span { start: at, end: at + 1 })
  edits.apply(source, [try cut(markup.read(source), Span { start, end }, before)]).into_text()
}

test "emphasis around only what's cut goes with it" {
  phrase = each("*of course* ", "**of** _course_ ", "<b><i>of course</i> </b>", "***of** course* ")
  expect without_phrase("We {phrase}pay") == "We pay"
}

test "other words keep their emphasis after a cut" {
  expect without_phrase("**of course we** pay") == "**we** pay"
  expect without_phrase("of *course we* pay") == "*we* pay"
  expect without_phrase("**We\nof course** pay") == "**We**\npay"
  expect without_phrase("*We of* **course pay**") == "*We* **pay**"
  expect without_phrase("We<b> of course</b> pay") == "We pay"
}

test "a cut doesn't take a link's edge or a comment, or empty a link" {
  phrase = each("[of course](x) ", "of <!--x-->course ", "[of course ](x)", "<a>of course </a>")
  expect without_phrase("We {phrase}pay") is none
}

test "a cut doesn't bring to the start of a line what could part its paragraph" {
  next = each("<!-- x -->", `{% if a %}`)
  expect without_phrase(each("We\nof course ", "*We\nof course* ") + next) is none
  expect without_phrase("We\nof course\n{next}") == "We\n{next}"
}
