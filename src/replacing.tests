// Replaces everything from the start of "prior" to the end of "to".
fn replaced(source: Str, term: Str = "before") -> Text? {
  start = source.find_bytes("prior") else panic("the case has no phrase")
  end = (source.find_last_bytes("to") else panic("the case has no phrase")) + 2
  change = try replace_phrase(markup.read(source), Span { start, end }, term)
  edits.apply(source, [change]).into_text()
}

test "emphasis that reaches an edge of the phrase takes in the whole term" {
  expect replaced("*prior to*") == "*before*"
  expect replaced("**pay prior** to May") == "**pay before** May"
  expect replaced("pay prior _to May_") == "pay _before May_"
  expect replaced("<b><i>prior</i></b> to") == "<b><i>before</i></b>"
}

test "emphasis that's wholly inside the phrase goes with it" {
  expect replaced("a prior *up* to b") == "a before b"
}

test "where two emphases meet in the phrase, the term keeps the first" {
  expect replaced("*pay prior* **to May**") == "*pay before* **May**"
  expect replaced("*prior* **to**, say") == "*before*, say"
  expect replaced("*pay prior*\n_to May_") == "*pay before*\n_May_"
  expect replaced("*pay prior* **to\nMay**") == "*pay before*\n**May**"
  expect replaced("*pay prior* **to, say**") is none
}

test "a line break stays, in the term or after it" {
  expect replaced("prior\r\n  to May", "ahead of") == "ahead\r\n  of May"
  expect replaced("prior\r\n  to May") == "before\r\n  May"
  expect replaced("prior<br>to May") == "before<br>May"
}

test "with no place for a break, a soft one is dropped and a hard one stops the fix" {
  expect replaced("prior\nto, say") == "before, say"
  expect replaced("prior\nto - say") == "before - say"
  expect replaced("prior  \nto, say") is none
}

test "links, comments and crossed tags aren't moved" {
  source = each(
    "prior [to](x)",
    "[prior](x) to",
    "prior <!-- x -->to",
    "<i>prior<b></i> to</b>",
    `prior <b id="{x}">to</b>`,
  )
  expect replaced(source) is none
}
