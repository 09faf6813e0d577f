import ./markup/markup

test "a word is joined to whatever it isn't spaced from" {
  (source, wanted) = each(
    ("re-X", true),
    ("X's", true),
    ("$X", true),
    ("a_X", true),
    (`{a}?b=X`, true),
    (`X{s}`, true),
    ("(X), a", false),
    ("a—X", false),
    (`{% a %}X`, false),
  )
  glyphs = prose.glyphs_of(markup.read(source))
  start = glyphs.find_where(glyph => glyph.face is :char('X')) else panic("the case has no X")
  expect Joins(glyphs).is_joined(Span { start, end: start + 1 }) == wanted
}
