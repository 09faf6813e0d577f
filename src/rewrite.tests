// Replaces everything from the start of "prior" to the end of "to".
fn replaced(source: Str, term: Str = "before") -> Text? {
  start = source.find_bytes("prior") else panic("the case has no phrase")
  end = (source.find_last_bytes("to") else panic("the case has no phrase")) + 2
  change = try replace_phrase(markup.read(source), Span { start, end }, term)
  edits.apply(source, [change]).into_text()
}

test "emphasis that reaches an edge of the phrase takes in the whole term" {
  expect replaced("*prior to*") == "*before*"
  expect replaced("**pay prior** to May") == "**pay before** May"
  expect replaced("pay prior _to May_") == "pay _before May_"
  expect replaced("<b><i>prior</i></b> to") == "<b><i>before</i></b>"
}

test "emphasis that's wholly inside the phrase goes with it" {
  expect replaced("a prior *up* to b") == "a before b"
}

test "where two emphases meet in the phrase, the term keeps the first" {
  expect replaced("*pay prior* **to May**") == "*pay before* **May**"
  expect replaced("*prior* **to**, say") == "*before*, say"
  expect replaced("*pay prior*\n_to May_") == "*pay before*\n_May_"
  expect replaced("*pay prior* **to\nMay**") == "*pay before*\n**May**"
  expect replaced("*pay prior* **to, say**") is none
}

test "a line break stays, in the term or after it" {
  expect replaced("prior\r\n  to May", "ahead of") == "ahead\r\n  of May"
  expect replaced("prior\r\n  to May") == "before\r\n  May"
  expect replaced("prior<br>to May") == "before<br>May"
}

test "with no place for a break, a soft one is dropped and a hard one stops the fix" {
  expect replaced("prior\nto, say") == "before, say"
  expect replaced("prior\nto - say") == "before - say"
  expect replaced("prior  \nto, say") is none
}

test "links, comments and crossed tags aren't moved" {
  source = each(
    "prior [to](x)",
    "[prior](x) to",
    "prior <!-- x -->to",
    "<i>prior<b></i> to</b>",
    `prior <b id="{x}">to</b>`,
  )
  expect replaced(source) is none
}

// Cuts from the start of "of" to the end of the space after "course".
fn without_phrase(source: Str) -> Text? {
  start = source.find_bytes("of") else panic("the case has no phrase")
  last = source.find_bytes("course") else panic("the case has no phrase")
  end = last + 1 + (source[last..].find_in(ascii_set(" \n")) else panic("the case has no gap"))
  before = source[..start].bytes
    .find_last_where(c => c is ' ' | '\n')
    .map(at => Span { start: at, end: at + 1 })
  edits.apply(source, [try cut(markup.read(source), Span { start, end }, before)]).into_text()
}

test "emphasis around only what's cut goes with it" {
  phrase = each("*of course* ", "**of** _course_ ", "<b><i>of course</i> </b>", "***of** course* ")
  expect without_phrase("We {phrase}pay") == "We pay"
}

test "other words keep their emphasis after a cut" {
  expect without_phrase("**of course we** pay") == "**we** pay"
  expect without_phrase("of *course we* pay") == "*we* pay"
  expect without_phrase("**We\nof course** pay") == "**We**\npay"
  expect without_phrase("*We of* **course pay**") == "*We* **pay**"
  expect without_phrase("We<b> of course</b> pay") == "We pay"
}

test "a cut doesn't take a link's edge or a comment, or empty a link" {
  phrase = each("[of course](x) ", "of <!--x-->course ", "[of course ](x)", "<a>of course </a>")
  expect without_phrase("We {phrase}pay") is none
}

test "a cut doesn't bring to the start of a line what could part its paragraph" {
  next = each("<!-- x -->", `{% if a %}`)
  expect without_phrase(each("We\nof course ", "*We\nof course* ") + next) is none
  expect without_phrase("We\nof course\n{next}") == "We\n{next}"
}
