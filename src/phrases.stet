// Finds a style's discouraged phrases in a letter's prose.
import unicode
import ./prose { Glyph, face_at }
import ./span { Span }
import ./spelling
import ./style { WordingRule }

pub data Match {
  rule: Size,        // an index into the style's wordings
  phrase: Text,      // as the style spells it
  glyphs: Span,      // indexes into the prose
  is_in_term: Bool,  // it's only part of its own rule's preferred term
}

// A trie of every rule's phrases, so that a large style costs little more than a small one.
pub type Index { edges: Map<(Size, Char), Size> = Map(), entries: Map<Size, List<Entry>> = Map() }

type Entry { rule: Size, phrase: Text, is_preferred: Bool }

const root = 0

pub fn Index.new(rules: [WordingRule]) -> Index {
  var index = Index {}
  for position, rule in rules {
    for phrase in rule.avoided {
      index.add(Entry { rule: position, phrase, is_preferred: false })
    }

    if rule.preferred is some(phrase) {
      index.add(Entry { rule: position, phrase, is_preferred: true })
    }
  }

  index
}

fn Index.add(edit self, take entry: Entry) {
  var node: Size = root
  for c in entry.phrase.chars {
    new_node = @edges.size + 1
    node = @edges.get_or_insert((node, spelling.key(c)), new_node)
  }

  @entries.get_or_insert(node, []).push(entry)
}

// Returns every match, including those that overlap, in the order that they start.
pub fn Index.find(self, glyphs: [Glyph]) -> List<Match> {
  var matches = List<Match>()

  // For each rule, the use of its preferred term that reaches furthest. A rule that prefers
  // "Carer's Allowance" to "allowance" mustn't object to that term's own last word.
  var preferred = Map<Size, Span>()
  for start in 0..glyphs.size {
    found = @starting_at(glyphs, start)
    for (entry, span) in found {
      if entry.is_preferred { preferred[entry.rule] = span }
    }

    for (entry, span) in found {
      if entry.is_preferred { continue }
      is_in_term = preferred.get(entry.rule) is some(term) and term.surrounds(span)
      matches.push(Match { rule: entry.rule, phrase: entry.phrase, glyphs: span, is_in_term })
    }
  }

  matches
}

fn Index.starting_at(self, glyphs: [Glyph], start: Size) -> List<(Entry, Span)> {
  var found = List<(Entry, Span)>(), node: Size = root
  if splits_word(glyphs, start) { return found }
  for end in start + 1..=glyphs.size {
    :char(c) = glyphs[end - 1].face else break
    node = @edges.get((node, spelling.key(c))) else break
    entries = @entries.get(node) else continue
    if splits_word(glyphs, end) and not is_possessive(glyphs, end) { continue }
    for entry in entries {
      if entry.is_preferred or has_capitals_of(glyphs[start..end], entry.phrase) {
        found.push((entry, Span { start, end }))
      }
    }
  }

  found
}

// Says whether a cut before this glyph would be inside a word, such as "claim" or "can't".
fn splits_word(glyphs: [Glyph], index: Int) -> Bool {
  is_in_word(glyphs, index - 1) and is_in_word(glyphs, index)
}

fn is_in_word(glyphs: [Glyph], index: Int) -> Bool {
  if not is_apostrophe(glyphs, index) { return face_at(glyphs, index).is_word_char() }
  face_at(glyphs, index - 1).is_word_char() and face_at(glyphs, index + 1).is_word_char()
}

fn is_apostrophe(glyphs: [Glyph], index: Int) -> Bool {
  face_at(glyphs, index) is :char('\'' | '’')
}

fn is_possessive(glyphs: [Glyph], index: Int) -> Bool {
  is_apostrophe(glyphs, index)
    and face_at(glyphs, index + 1) is :char('s' | 'S')
    and not is_in_word(glyphs, index + 2)
}

// A capital in the style matches only a capital, so that a rule about "IS" leaves "is" alone.
fn has_capitals_of(run: [Glyph], phrase: Str) -> Bool {
  for index, wanted in phrase.char_list() {
    if unicode.is_upper(wanted) and run[index].face != :char(wanted) { return false }
  }

  true
}
