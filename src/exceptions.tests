fn exceptions_in(source: Str) -> Exceptions {
  read(markup.read(source), style.parse("[a]\navoid: x\n[b]\nmax words: 9"))
}

fn passages(source: Str) -> List<Text> {
  exceptions_in(source).items.map(one => "{one.rule}: {source[one.passage.start..one.passage.end]}")
}

fn mistakes(source: Str) -> List<Text> {
  exceptions_in(source).mistakes.map(mistake => "{mistake.at}: {mistake.message}")
}

test "a passage lies between the marks that name its rule" {
  expect passages("1<!-- style-off a: the form's title -->2\n\n3<!--style-on a-->4")
    == ["a: 2\n\n3"]
  expect passages("<!--style-off a-->1<!--style-off b-->2<!--style-on a-->3<!--style-on b-->")
    == ["a: 1<!--style-off b-->2", "b: 2<!--style-on a-->3"]
}

test "other comments, and marks shown as code, aren't exceptions" {
  expect exceptions_in("<!----> <!-- style-guide 2 --> `<!-- style-off a -->`") == Exceptions {}
}

test "an exception that isn't closed covers nothing" {
  source = "<!--style-off a-->1<!--style-off a-->2<!--style-on a-->"
  expect passages(source) == ["a: 2"]
  expect mistakes(source) == [`0: there is no "style-on a" after this`]
}

test "a mistyped mark is a mistake" {
  expect mistakes("1<!-- style-on a -->") == [`1: there is no "style-off a" before this`]
  expect mistakes("<!--style-off c--><!--style-on c-->") == ["0: the style has no rule named c"]
  expect mistakes(
    each(
      "<!-- style-off -->",
      "<!-- style-off a b -->",
      "<!-- style-of a -->",
      "<!-- style off a -->",
    )
  ) == [`0: expected "style-off RULE: reason" or "style-on RULE"`]
}

test "an exception excuses only a breach of its rule that's wholly in its passage" {
  exception = Exception { rule: "a", at: 0, passage: Span { start: 5, end: 9 } }
  (rule, start, end, is_excused) =
    each(("a", 5, 9, true), ("b", 5, 9, false), ("a", 4, 9, false), ("a", 5, 10, false))
  breach = Breach { rule, span: Span { start, end }, message: "" }
  exceptions = Exceptions { items: [exception] }
  expect exceptions.excuse(breach) == is_excused
  expect exceptions.unused([breach]).is_empty() == is_excused
}

type RuleName = a | b
data Switch { rule: RuleName, is_off: Bool }

// Returns the first mark after which a rule has been turned on as often as off, from `first` on.
fn partner_of(switches: [Switch], first: Size) -> Size? {
  if not switches[first].is_off { return none }
  for last in first..switches.size {
    own = switches[first..=last].filter(switch => switch.rule == switches[first].rule)
    if own.count(switch => switch.is_off) * 2 == own.size { return last }
  }

  none
}

test "each rule's marks pair as brackets do, and any left over is a mistake" (
  switches: List<Switch>,
) {
  var source = "", marks = List<Span>()
  for switch in switches {
    start = source.size
    source.add("<!-- style-{if switch.is_off { "off" } else { "on" }} {switch.rule.name} -->")
    marks.push(Span { start, end: source.size })
    source.add(["x", "\n\n", "\n> x"][marks.size % 3])
  }

  var expected = List<Exception>(), unpaired = marks.map(mark => mark.start)
  for first, off in marks {
    on = marks[partner_of(switches, first) else continue]
    passage = Span { start: off.end, end: on.start }
    expected.push(Exception { rule: switches[first].rule.name, at: off.start, passage })
    unpaired.retain(at => at != off.start and at != on.start)
  }

  found = exceptions_in(source)
  expect found.items.sorted_by(exception => exception.at) == expected
  expect found.mistakes.map(mistake => mistake.at).sorted() == unpaired
}
