import ./markup/markup

// Returns the source of each match that isn't part of its rule's term.
fn matched(rule: Str, source: Str) -> List<Text> {
  letter = markup.read(source)
  glyphs = prose.glyphs_of(letter)
  Index(style.parse("[rule]\n{rule}").wordings)
    .find(glyphs)
    .filter(found => not found.is_in_term)
    .map(found => {
      "{letter.text_of(prose.source_span(glyphs[found.glyphs.start..found.glyphs.end]))}"
    })
}

test "a phrase is found through emphasis, line breaks and links" {
  (before, phrase, after) = each(
    ("", "Prior  TO", ""),
    ("*", "prior* to", ""),
    ("", "pr**io**r <em>to", "</em>"),
    ("- ", "prior\r\n  to", ""),
    ("", "prior<br>to", ""),
    ("", "prior&nbsp;[to", " it](x)"),
    ("", "prior\n<!-- x -->\nto", ""),
  )
  expect matched("avoid: prior to", before + phrase + after) == [phrase]
}

// Parted by commas. None of these, nor any two together, makes the next word law or an address.
const lookalikes = "[a]: b c,[a]: \{b} c,[a]:\nb c,a > 1,<td>> 1,<th id='a'> \{% if a %}> 1,| > 1,"
  + `[a]: <b>b c</b>,[a]: {% if a %} b c`

test "a phrase is found after any lookalikes, and through any tag that only styles it" {
  choices = lookalikes.split_text(",")
  before = "{each(choices)}{each(" ", "\n", "\n\n")}{each(choices)}"
  for tag in ["b", "u", "span", "font", "big", "s", "strike", "ins", "del"] {
    phrase = "prior <{tag}>t<wbr>o"
    for after in ["", "...and", "…and"] {
      expect matched("avoid: prior to", "{before} {phrase}{after}</{tag}>") == [phrase]
    }
  }
}

test "a phrase doesn't cross a block, a placeholder or a quotation" {
  between = each("\n\n", "\n- ", " | ", ` {x} `, " <q>x</q> ", ", ", " * ")
  expect matched("avoid: prior to", "prior{between}to").is_empty()
}

test "law, placeholders, addresses and code aren't searched" {
  source =
    each("> via", "<q>via</q>", `{{ via }}`, "[a](via)", "a.org/via", "`via`", "<!-- via -->")
  expect matched("avoid: via", source).is_empty()
}

test "only whole words match, though they may be possessive" {
  expect matched("avoid: can\navoid: t", "scan cane can't can**dle** écan can2").is_empty()
  expect matched("avoid: claimant", "'claimant' claimant’s") == ["claimant", "claimant"]
}

test "typography and the encoding of accents are ignored" {
  expect matched("avoid: can't\navoid: fiancé\navoid: e.g.", "can’t FIANCE\u{301} (e.g.)")
    == ["can’t", "FIANCE\u{301}", "e.g."]
}

test "a capital in the style matches only a capital" {
  expect matched("avoid: IS", "Is IS what it is?") == ["IS"]
}

test "overlapping matches are all found" {
  expect matched("avoid: a a\navoid: a b\navoid: b", "a a a b") == ["a a", "a a", "a b", "b"]
}

test "a phrase inside its own rule's preferred term is marked as such" {
  rule = "avoid: allowance\navoid: carer\nprefer: Carer Allowance"
  expect matched(rule, "Carer *Allowance* or allowance") == ["allowance"]
  expect matched(rule, "carer allowance").is_empty()
}

// These share their beginnings, as do the phrases that are made of them.
type Word = a | ab | b
type Words = List<Word> where 1 <= it.size <= 3

fn spelled(words: [Word]) -> Text { words.map(word => word.name).join(" ") }

test "any style's phrases are found just where a plain search finds them" (
  listed: List<Words>,
  words: List<Word>,
) {
  rules = listed.map(phrase => WordingRule { name: "rule", avoided: [spelled(phrase)] })
  var source = "", starts = List<Size>()
  for index, word in words {
    (opener, closer) = [("", " "), ("*", "*\n"), ("<b>", "</b><br>"), ("", " \r\n  ")][index % 4]
    starts.push(source.size + opener.size)
    source.add("{opener}{word.name}{closer}")
  }

  var expected = List<(Size, Size)>()
  for first in 0..words.size {
    for end in first + 1..=words.size {
      for rule, phrase in listed {
        if words[first..end] == phrase { expected.push((starts[first], rule)) }
      }
    }
  }

  glyphs = prose.glyphs_of(markup.read(source))
  expect Index(rules).find(glyphs).map(found => (glyphs[found.glyphs.start].span.start, found.rule))
    == expected
}
