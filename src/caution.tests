import ./markup/markup

// Returns the digits that are enclosed.
fn enclosed_digits(source: Str) -> Text {
  glyphs = prose.glyphs_of(markup.read(source))
  var digits = ""
  for index, is_enclosed in enclosed(glyphs) {
    if is_enclosed and glyphs[index].face is :char(c) and c.is_digit() { digits.push_char(c) }
  }

  digits
}

test "quotation marks and brackets enclose, even across paragraphs" {
  (open, close) = each(
    (`"`, `"`),
    ("“", "”"),
    ("'", "'"),
    ("‘", "’"),
    ("«", "»"),
    ("[", "]"),
    ("&quot;", "&quot;"),
  )
  expect enclosed_digits("1 {open}*2*\n\n3.{close} 4 {open}(5){close}, 6") == "235"
  expect enclosed_digits("1 {open} 2 {close}. 3") == "2"
  expect enclosed_digits("1 {open}2\n\n3") == "23"
}

test "an apostrophe neither opens a quotation nor cuts one short" {
  expect enclosed_digits(`it's 1 the parents' 2 {name}'s 3`) == ""
  expect enclosed_digits("‘it’s 1 the parents’ 2’ 3\n\n4 parents’") == "12"
}

test "an opening apostrophe counts as a quotation mark" {
  expect enclosed_digits("1 the {each("'", "‘")}90s\n\n2") == "902"
}

test "an inner quotation doesn't end the outer one" {
  expect enclosed_digits("“1 “2” 3” 4") == "123"
  expect enclosed_digits("«1\n- «2» 3\n\n«4.» 5") == "1234"
}

table Marks       | open: Str | close: Str {
  straight        | `"`       | `"`
  curly           | "“"       | "”"
  straight_single | "'"       | "'"
  curly_single    | "‘"       | "’"
  guillemets      | "«"       | "»"
}

// What a quotation may hold. Writers often open each of its paragraphs, and close only the last.
type Quoted = words | possessive | paragraph | reopened | inner(Marks, Term) | defined(Term)

table Term | text: Str {
  plain    | "2"
  plural   | "2 earnings"
  lettered | "(a) 2"
  amount   | "£2"
}

fn Quoted.typed(self, outer: Marks) -> Text {
  match self {
    :words => " it’s 2"
    :possessive => " the parents’ 2"
    :paragraph => "\n\n2"
    :reopened => "\n\n{outer.open}(a) 2"
    :inner(marks, term) => " {marks.open}{term.text}{marks.close} 2"
    :defined(term) => "\n- {outer.open}{term.text}{outer.close} means 2"
  }
}

test "all of a quotation is enclosed, and nothing around it" (outer: Marks, parts: List<Quoted>) {
  inside = parts.map(one => one.typed(outer)).join("")
  source = "1 {outer.open}2{inside}.{outer.close} 3\n\n4"
  expect enclosed_digits(source) == "2".repeat(source.count("2"))
}

test "a link's text isn't in brackets" { expect enclosed_digits("[1](x) [2]") == "2" }

test "a word is joined to whatever it isn't spaced from" {
  (source, wanted) = each(
    ("re-X", true),
    ("X's", true),
    ("$X", true),
    ("a_X", true),
    (`{a}?b=X`, true),
    (`X{s}`, true),
    ("(X), a", false),
    ("a—X", false),
    (`{% a %}X`, false),
  )
  glyphs = prose.glyphs_of(markup.read(source))
  start = glyphs.find_where(glyph => glyph.face is :char('X')) else panic("the case has no X")
  expect Joins(glyphs).is_joined(Span { start, end: start + 1 }) == wanted
}
