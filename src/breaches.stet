// Finds where a letter breaks a style's rules, before any exception is considered.
import unicode
import ./a_or_an { Article }
import ./capitals
import ./overlaps
import ./phrases
import ./prose { Glyph }
import ./sentences { Sentence }
import ./span { Span }
import ./spelling
import ./style { LimitRule, WordingRule }

pub data Breach { rule: Text, span: Span, message: Text }

// A breach of a wording rule, with what's needed to fix it.
pub data Wording {
  breach: Breach,
  rank: Size,  // its index among all the matches, including those that need no mending
  // The indexes of its glyphs. Their count is its length as a reader sees it.
  glyphs: Span,
  // The preferred term, with the capitals that suit this place.
  replacement: Text?,
  article: Article?,        // that the term takes, if that's known
  added_article: Article?,  // that the term ends with, and the phrase doesn't
  is_in_capitals: Bool,
  // The writer typed a capital where the style lists a small first letter.
  has_added_capital: Bool,
  is_removal: Bool,
  is_safe: Bool,
}

// Returns them in the order that they start.
pub fn of_wording(
  rules: [WordingRule],
  matches: [phrases.Match],
  glyphs: [Glyph],
  is_start: [Bool],
) -> List<Wording> {
  claim every wording in result {
    if wording.is_safe {
      any rule in rules { rule.is_safe and rule.name == wording.breach.rule }
    }
  }

  claim every wording in result {
    matches.get(wording.rank) is some(found) and wording.is_from(found, rules, glyphs)
  }

  claim every j in 0..result.size {
    every i in 0..j { result[i].rank < result[j].rank }
  }

  claim every wording in result { wording.asks_for_change(glyphs) }

  // A match is only dropped if it's already spelled as the preferred term, apostrophes aside, or is
  // inside a longer one that is, or is part of its own rule's term.
  claim every found in matches {
    found.is_in_term
      or is_already_right(found, rules, glyphs)
      or (any outer in matches {
        is_already_right(outer, rules, glyphs) and outer.glyphs.surrounds(found.glyphs)
      })
      or any wording in result { wording.is_from(found, rules, glyphs) }
  }

  asked = List.filled_by(matches.size, rank => {
    found = matches[rank]
    of_match(found, rank, rules, glyphs, holds_start(found.glyphs, glyphs, is_start))
  })

  is_inside =
    overlaps.inside_right(matches.map(found => found.glyphs), asked.map(one => one is none))
  var wordings = List<Wording>()
  for rank, one in asked {
    invariant every wording in wordings { wording.rank < rank and asked[wording.rank] == wording }
    invariant every i in 0..rank {
      if not is_inside[i] and not matches[i].is_in_term and asked[i] is some(wording) {
        wordings.has(wording)
      }
    }

    if is_inside[rank] or matches[rank].is_in_term { continue }
    if one is some(wording) { wordings.push(wording) }
  }

  wordings
}

// Says whether a phrase's first word starts a sentence. A sign or a bracket may come before it.
fn holds_start(phrase: Span, glyphs: [Glyph], is_start: [Bool]) -> Bool {
  glyphs[phrase.start..phrase.end].find_where(glyph => glyph.face.is_word_char()) is some(offset)
    and is_start[phrase.start + offset]
}

fn of_match(
  found: phrases.Match,
  rank: Size,
  rules: [WordingRule],
  glyphs: [Glyph],
  starts_sentence: Bool,
) -> Wording? {
  claim if result is some(wording) {
    wording.is_from(found, rules, glyphs)
      and wording.rank == rank
      and wording.asks_for_change(glyphs)
  } else {
    is_already_right(found, rules, glyphs)
  }

  rule = rules[found.rule]
  run = glyphs[found.glyphs.start..found.glyphs.end]
  written = prose.text_of(run)
  casing = capitals.casing_of(written, found.phrase, starts_sentence)
  replacement = rule.preferred.map(term => casing.put_on(term))

  // A rule that's only about capitals or typography also matches what's already right.
  if replacement is some(term) and spelling.is_same_wording(term, written) { return none }
  advice = match replacement {
    some(term) => "use \"{term}\" instead of"
    none => if rule.is_removal { "remove" } else { "avoid" }
  }

  message = with_note("{advice} \"{written}\"", rule.note)
  breach = Breach { rule: rule.name, span: prose.source_span(run), message }
  Wording {
    breach,
    rank,
    glyphs: found.glyphs,
    replacement,
    article: rule.article(),
    added_article: rule.added_article(found.phrase),
    is_in_capitals: casing is :upper,
    has_added_capital: capitals.is_added(written, found.phrase),
    is_removal: rule.is_removal,
    is_safe: rule.is_safe,
  }
}

spec fn Wording.is_from(self, found: phrases.Match, rules: [WordingRule], glyphs: [Glyph]) -> Bool {
  rules.get(found.rule) is some(rule)
    and @follows(rule)
    and @glyphs == found.glyphs
    and @spans_its(glyphs)
}

// It has the rule's name and its preferred term, and is safe or a removal just if the rule is.
pub spec fn Wording.follows(self, rule: WordingRule) -> Bool {
  @breach.rule == rule.name
    and @is_safe == rule.is_safe
    and @is_removal == rule.is_removal
    and if @replacement is some(text) { is_term_of(rule, text) } else { rule.preferred is none }
}

// Its breach runs from where its first glyph was typed to the end of its last.
pub spec fn Wording.spans_its(self, glyphs: [Glyph]) -> Bool {
  glyphs.get(@glyphs.start)?.span.start == @breach.span.start
    and glyphs.get(@glyphs.end - 1)?.span.end == @breach.span.end
}

// A writer is never told to use what they wrote.
pub spec fn Wording.asks_for_change(self, glyphs: [Glyph]) -> Bool {
  term = @replacement else return true
  @glyphs.end <= glyphs.size
    and not reads_alike(
      term.char_list(),
      prose.text_of(glyphs[@glyphs.start..@glyphs.end]).char_list(),
    )
}

// They differ at most in whether their apostrophes are curly or straight.
spec fn reads_alike(one: [Char], other: [Char]) -> Bool {
  one.size == other.size and every at in 0..one.size {
    one[at] == other[at] or (one[at] is '\'' | '‘' | '’' and other[at] is '\'' | '‘' | '’')
  }
}

spec fn is_already_right(found: phrases.Match, rules: [WordingRule], glyphs: [Glyph]) -> Bool {
  rules.get(found.rule) is some(rule) and found.glyphs.end <= glyphs.size and any term: Text {
    is_term_of(rule, term)
      and reads_alike(
        term.char_list(),
        prose.text_of(glyphs[found.glyphs.start..found.glyphs.end]).char_list(),
      )
  }
}

// The text is the rule's preferred term as it's listed, with an initial capital or in capitals.
spec fn is_term_of(rule: WordingRule, text: Str) -> Bool {
  term = rule.preferred else return false
  text == term or text == unicode.upper(term) or capitals.capitalizes(term, text)
}

pub fn of_limit(rule: LimitRule, glyphs: [Glyph], sentences: [Sentence]) -> List<Breach> {
  match rule.measure {
    :words_in_sentence => sentences.filter_map(sentence => {
      over_limit(rule, sentence.word_count, glyphs[sentence.glyphs.start..sentence.glyphs.end])
    })
    :sentences_in_paragraph => sentences
      .chunks_by(sentence => sentence.paragraph)
      .filter_map(run => {
        over_limit(rule, run.size, glyphs[run[0].glyphs.start..run[run.size - 1].glyphs.end])
      })
  }
}

fn over_limit(rule: LimitRule, count: Int, run: [Glyph]) -> Breach? {
  if count <= rule.limit { return none }
  size = match rule.measure {
    :words_in_sentence => "this sentence has {count} words"
    :sentences_in_paragraph => "this paragraph has {count} sentences"
  }

  message = with_note("{size}, and the limit is {rule.limit}", rule.note)
  Breach { rule: rule.name, span: prose.source_span(run), message }
}

fn with_note(message: Str, note: Text?) -> Text {
  if note is some(text) { "{message} ({text})" } else { message }
}
