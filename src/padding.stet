// Decides what goes with a phrase that's removed, and which word gets its capital.
import unicode
import ./breaches { Wording }
import ./capitals
import ./edits { Edit, Fix }
import ./markup/lines
import ./markup/markup { Letter }
import ./neighbors
import ./prose { Face, Glyph, face_at }
import ./rewording
import ./rewrite
import ./span { Span }
import ./spelling
import ./surveys { Survey }

pub type Removal = by(Fix) | leaves_fragment | disturbs_markup

// Each list has an answer for each place between glyphs, about any branch of the template.
pub type Padding {
  lacks_word_before: List<Bool>,
  lacks_word_after: List<Bool>,
  starts_sentence: List<Bool>,
  // The next word is in padding whose capital starts a sentence.
  precedes_start: List<Bool>,
  // A word here may be quoted, or be part of a field or an address.
  is_never_rewritten: List<Bool>,
  // A word that goes on here has a capital as its next letter.
  precedes_capital: List<Bool>,
}

pub fn Padding.new(letter: Letter, survey: Survey) -> Padding {
  glyphs = survey.glyphs
  starts_block = neighbors.may_precede(glyphs, (face, _) => {
    if face is :boundary { true } else if is_word(face) { false } else { none }
  })

  runs_into_value = neighbors.may_follow(glyphs, (face, _) => {
    if face is :value {
      true
    } else if face.is_spacelike() or face is :char('—') {
      false
    } else {
      none
    }
  })

  var is_guessed_start = List.filled(glyphs.size + 1, false)
  for wording in survey.wordings {
    if wording.is_removal and starts_by_capital(letter, glyphs, wording) {
      is_guessed_start[wording.glyphs.start] = true
    }
  }

  Padding {
    lacks_word_before: neighbors.may_precede(glyphs, (face, _) => match face {
      :char(' ' | '%') => none
      :law(law) if law.ends_sentence => true
      else => not is_word(face)
    }),
    lacks_word_after: neighbors.may_follow(glyphs, (face, _) => {
      if may_lead_word(face) { none } else { not is_word(face) }
    }),
    // A full stop doesn't end a sentence before a small letter.
    starts_sentence: List.filled_by(glyphs.size, at => {
      starts_block[at]
        or (survey.is_start[at] and not (glyphs[at].face is :char(c) and unicode.is_lower(c)))
    }),
    precedes_start: neighbors.may_follow(glyphs, (face, at) => {
      if is_guessed_start[at] { true } else if may_lead_word(face) { none } else { false }
    }),
    is_never_rewritten: List.filled_by(glyphs.size, at => {
      survey.is_enclosed[at] or survey.joins.is_joined_before(at) or runs_into_value[at]
    }),
    precedes_capital: neighbors.may_follow(glyphs, (face, _) => match face {
      :char(c) => if is_between_letters(c) { none } else { unicode.is_upper(c) }
      else => false
    }),
  }
}

pub fn Padding.remove(self, letter: Letter, glyphs: [Glyph], wording: Wording) -> Removal {
  claim if result is :by(fix) { removes(letter, glyphs, wording, fix) }

  (phrase, source) = (wording.glyphs, wording.breach.span)
  opening = @opening(letter, glyphs, wording)
  after = if opening is none { phrase.end } else { skip_pause(glyphs, phrase.end) }
  gap_before = gap_at(letter, glyphs, phrase.start - 1)
  var failure = Removal.leaves_fragment
  if gap_at(letter, glyphs, after) is some(gap)
      and not @lacks_word_after[after]
      and not @holds_next_line(letter, glyphs, phrase.start, after, gap) {
    var capital: Edit? = none
    if @find_next_initial(letter, glyphs, wording) is some(at) {
      capital = @capital_for(letter, glyphs, at) else return :leaves_fragment
    }

    // A cut can reach back over a line break that's among emphasis marks.
    needs_break = opening is not none or @precedes_start[after]
    if rewrite.cut(letter, Span { start: source.start, end: gap.end }, gap_before) is some(cut)
        and not (needs_break and drops_break_before(letter, cut, source.start)) {
      return :by(Fix { phrase: cut, capital, is_removal: true })
    }

    // The gap before may still do, as where the phrase ends a link's text.
    failure = :disturbs_markup
  }

  gap = gap_before else return failure
  if opening is not none or @lacks_word_before[phrase.start] { return failure }
  unwanted = Span { start: gap.start, end: source.end }
  cut = rewrite.cut(letter, unwanted, none) else return :disturbs_markup
  :by(Fix { phrase: cut, is_removal: true })
}

// Returns a phrase's first letter or digit, if that starts a sentence.
fn Padding.opening(self, letter: Letter, glyphs: [Glyph], wording: Wording) -> Face? {
  phrase = wording.glyphs
  at = phrase.start
    + try glyphs[phrase.start..phrase.end].find_where(glyph => glyph.face.is_word_char())
  if @starts_sentence[at] or starts_by_capital(letter, glyphs, wording) {
    glyphs[at].face
  } else {
    none
  }
}

fn skip_pause(glyphs: [Glyph], at: Size) -> Size {
  if face_at(glyphs, at) is :char(',' | ':') { at + 1 } else { at }
}

// Returns the index that a phrase's capital would pass to, if it has one to pass on.
pub fn Padding.find_next_initial(self, letter: Letter, glyphs: [Glyph], wording: Wording) -> Size? {
  :char(c) = try @opening(letter, glyphs, wording) else return none
  if not unicode.is_upper(c) and not unicode.is_digit(c) { return none }
  after = skip_pause(glyphs, wording.glyphs.end)
  after + try glyphs[after..].find_where(glyph => not may_lead_word(glyph.face))
}

// Says whether the word at this index starts as "eVisa" does, in any branch of the template.
pub fn Padding.has_small_initial(self, glyphs: [Glyph], at: Size) -> Bool {
  glyphs[at].face is :char(c) and unicode.is_lower(c) and @precedes_capital[at + 1]
}

pub fn term_has_small_initial(term: Str) -> Bool {
  chars = term.char_list()
  at = chars.find_where(spelling.is_word_char) else return false
  unicode.is_lower(chars[at])
    and chars[at + 1..].first_where(c => not is_between_letters(c)) is some(second)
    and unicode.is_upper(second)
}

fn is_between_letters(c: Char) -> Bool { spelling.straighten(c) is '-' | '\'' | '0'..='9' }

// Says whether the gap at `after` is all that keeps a new sentence off the line above it. If the
// phrase at `start` is first on its own line, the sentence can take its place there.
fn Padding.holds_next_line(
  self,
  letter: Letter,
  glyphs: [Glyph],
  start: Size,
  after: Size,
  gap: Span,
) -> Bool {
  @precedes_start[after] and breaks_line(letter, gap) and not starts_line(letter, glyphs, start)
}

fn drops_break_before(letter: Letter, cut: Edit, phrase_start: Size) -> Bool {
  breaks_line(letter, Span { start: cut.span.start, end: phrase_start })
    and cut.text.find_in(lines.newlines) is none
}

fn starts_line(letter: Letter, glyphs: [Glyph], at: Size) -> Bool {
  last = glyphs[..at].last_where(glyph => glyph.face is not :char(' ')) else return true
  last.face is :boundary
    or breaks_line(letter, Span { start: last.span.end, end: glyphs[at].span.start })
}

// Guesses from the writer's capital that a phrase starts a sentence, as it does below "Dear Sir,".
fn starts_by_capital(letter: Letter, glyphs: [Glyph], wording: Wording) -> Bool {
  wording.has_added_capital and not follows_own_word(letter, glyphs, wording.glyphs.start)
}

// Says whether a word of the writer's comes before this index on the same line, with only spaces,
// emphasis or comments between.
fn follows_own_word(letter: Letter, glyphs: [Glyph], at: Size) -> Bool {
  last = glyphs[..at].last_where(glyph => glyph.face is not :char(' ' | '%')) else return false
  between = Span { start: last.span.end, end: glyphs[at].span.start }
  last.face.is_word_char()
    and not breaks_line(letter, between)
    and not letter.pieces.overlapping(between).any(piece => letter.is_link_edge(piece))
}

fn breaks_line(letter: Letter, span: Span) -> Bool {
  letter.text_of(span).find_in(lines.newlines) is not none
    or letter.pieces.overlapping(span).any(piece => piece.kind is :hard_break)
}

// Gives the word at this index a capital. The edit is made even if it changes nothing, as
// it also tells which replacement would need one.
fn Padding.capital_for(self, letter: Letter, glyphs: [Glyph], at: Size) -> Edit? {
  claim if result is some(change) {
    gives_capital(letter, glyphs, change) and rewrite.may_make(letter, change)
  }

  :char(c) = glyphs[at].face else return none
  if @is_never_rewritten[at] { return none }
  span = glyphs[at].span
  text = if unicode.is_lower(c) { capitals.capital_of(c) } else { "{letter.text_of(span)}" }
  change = Edit { span, text }
  if rewrite.may_make(letter, change) { change } else { none }
}

// Says whether the phrase at this index holds the word that would come next after an earlier cut.
pub fn directly_follows(glyphs: [Glyph], start: Size, cut: Span) -> Bool {
  previous = glyphs[..start].last_where(glyph => {
    is_between = may_lead_word(glyph.face) or glyph.face is :logic(:opens | :closes | :plain)
    glyph.span.start < cut.end or not is_between
  })

  previous is some(glyph) and glyph.span.start < cut.end
}

// Returns the spaces or the plain line break that the glyph at this index stands for.
fn gap_at(letter: Letter, glyphs: [Glyph], index: Int) -> Span? {
  claim if result is some(gap) { is_gap(glyphs, index, gap) }

  space = try glyphs.get(index)
  next = try glyphs.get(index + 1)
  if space.face is not :char(' ') or next.span.start < space.span.start { return none }
  unseen = letter.pieces.overlapping(Span { start: space.span.start, end: next.span.start })
  if unseen.any(piece => piece.kind is :hard_break) { return none }
  markup = unseen.first_where(piece => piece.kind is not :text | :escape | :soft_break)
  Span {
    start: space.span.start,
    end: min(markup?.span.start else next.span.start, next.span.start),
  }
}

fn is_word(face: Face) -> Bool {
  face.is_wordlike() or (face is :law(law) and law.initial is not none)
}

// A space, or a sign, a bracket or a quotation mark that a word may start with.
fn may_lead_word(face: Face) -> Bool {
  :char(c) = face else return false
  c is ' ' | '#' | '%' | '+' | '@' | '§'
    or spelling.is_opener(c)
    or unicode.category(c) is :currency_symbol
}

// The fix cuts the phrase with the gap after it and any comma or colon before that gap, or else
// with the gap before it. All else that it may do is give one character a capital.
pub spec fn removes(letter: Letter, glyphs: [Glyph], wording: Wording, fix: Fix) -> Bool {
  (cuts_onward(letter, glyphs, wording, fix.phrase)
      or cuts_back(letter, glyphs, wording, fix.phrase))
    and fix.article is none
    and (if fix.capital is some(change) { gives_capital(letter, glyphs, change) })
    and rewrite.stays_in_own_words(letter, fix)
}

spec fn cuts_onward(letter: Letter, glyphs: [Glyph], wording: Wording, change: Edit) -> Bool {
  end = wording.glyphs.end
  any unwanted: Span {
    reaches_gap = ends_in_gap(glyphs, end, unwanted.end)
      or (glyphs.get(end)?.face is some(:char(',' | ':'))
        and ends_in_gap(glyphs, end + 1, unwanted.end))
    unwanted.start == wording.breach.span.start
      and reaches_gap
      and (rewording.cuts(letter, unwanted, none, change) or any kept: Span {
        is_gap(glyphs, wording.glyphs.start - 1, kept)
          and rewording.cuts(letter, unwanted, kept, change)
      })
  }
}

spec fn cuts_back(letter: Letter, glyphs: [Glyph], wording: Wording, change: Edit) -> Bool {
  space = glyphs.get(wording.glyphs.start - 1) else return false
  space.face is :char(' ') and any unwanted: Span {
    unwanted.start == space.span.start
      and unwanted.end == wording.breach.span.end
      and rewording.cuts(letter, unwanted, none, change)
  }
}

// It starts with a space that a reader sees at this index, and ends before what they see next.
spec fn is_gap(glyphs: [Glyph], index: Int, gap: Span) -> Bool {
  glyphs.get(index)?.span.start == gap.start and ends_in_gap(glyphs, index, gap.end)
}

spec fn ends_in_gap(glyphs: [Glyph], index: Int, end: Int) -> Bool {
  glyphs.get(index)?.face is some(:char(' '))
    and glyphs.get(index + 1) is some(next)
    and end <= next.span.start
}

// The edit covers one character, and puts its capital there or leaves it as it was.
spec fn gives_capital(letter: Letter, glyphs: [Glyph], change: Edit) -> Bool {
  any glyph in glyphs {
    glyph.span == change.span
      and glyph.face is :char(c)
      and (change.text == capitals.capital_of(c)
        or change.text.bytes == rewording.bytes_at(letter, change.span))
  }
}
