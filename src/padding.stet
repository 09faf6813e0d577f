// Decides what goes with a phrase that's removed, and whether it has a capital to pass on.
import unicode
import ./breaches { Wording }
import ./cutting
import ./edits { Edit, Fix }
import ./handover { Heirs, Initial }
import ./markup/lines
import ./markup/markup { Letter }
import ./neighbors
import ./prose { Face, Glyph, face_at }
import ./remedies { Remedy }
import ./rewording
import ./rewrite
import ./span { Span }
import ./spelling
import ./surveys { Survey }

// The index of a wording to remove, and the character that's owed its capital.
pub data Removal { index: Size, initial: Initial? }

// Takes drafts that are none for each phrase to remove, and fills those in as if each were removed
// alone. Also returns those removals, in order.
pub fn fill_in(letter: Letter, survey: Survey, drafts: [Remedy?]) -> (List<Remedy>, List<Removal>) {
  claim result.0.size == drafts.size
  claim every i, remedy in result.0 { fills(letter, survey, drafts, i, remedy) }

  if drafts.all(draft => draft is not none) { return (drafts.filter_map(draft => draft), []) }
  padding = Padding(letter, survey)
  var removals = List<Removal>()
  filled = List.filled_by(drafts.size, index => {
    if drafts[index] is some(remedy) { return remedy }
    wording = survey.wordings[index]
    next = padding.find_next_initial(letter, survey.glyphs, wording)
    removals.push(Removal {
      index,
      initial: next.map(at => padding.heirs.initial_at(survey.glyphs, at)),
    })

    padding.remove(letter, survey.glyphs, wording, next)
  })

  (filled, removals)
}

// Each list has an answer for each place between glyphs, about any branch of the template.
type Padding {
  lacks_word_before: List<Bool>,
  lacks_word_after: List<Bool>,
  starts_sentence: List<Bool>,
  // The next word is in padding whose capital starts a sentence.
  precedes_start: List<Bool>,
  heirs: Heirs,
}

fn Padding.new(letter: Letter, survey: Survey) -> Padding {
  glyphs = survey.glyphs
  is_first_word = neighbors.may_precede(glyphs, (face, _) => {
    if face is :boundary { true } else if is_word(face) { false } else { none }
  })

  var is_guessed_start = List.filled(glyphs.size + 1, false)
  for wording in survey.wordings {
    if wording.is_removal and starts_by_capital(letter, glyphs, wording) {
      is_guessed_start[wording.glyphs.start] = true
    }
  }

  Padding {
    lacks_word_before: neighbors.may_precede(glyphs, (face, _) => match face {
      :char(' ' | '%') => none
      :law(law) if law.ends_sentence => true
      else => not is_word(face)
    }),
    lacks_word_after: neighbors.may_follow(glyphs, (face, _) => {
      if may_lead_word(face) { none } else { not is_word(face) }
    }),
    // A full stop doesn't end a sentence before a small letter.
    starts_sentence: List.filled_by(glyphs.size, at => {
      is_first_word[at]
        or (survey.is_start[at] and not (glyphs[at].face is :char(c) and unicode.is_lower(c)))
    }),
    precedes_start: neighbors.may_follow(glyphs, (face, at) => {
      if is_guessed_start[at] { true } else if may_lead_word(face) { none } else { false }
    }),
    heirs: Heirs(survey),
  }
}

// `next_initial` is the glyph that's owed the phrase's capital.
fn Padding.remove(
  self,
  letter: Letter,
  glyphs: [Glyph],
  wording: Wording,
  next_initial: Size?,
) -> Remedy {
  claim result is not :fixed
  claim if result is :fix(fix) { removes(letter, glyphs, wording, fix) }

  (phrase, source) = (wording.glyphs, wording.breach.span)
  opening = @opening(letter, glyphs, wording)
  after = if opening is none { phrase.end } else { skip_pause(glyphs, phrase.end) }
  gap_before = gap_of_glyph(letter, glyphs, phrase.start - 1)
  var failure = Remedy.blocked(:fragment)
  if gap_of_glyph(letter, glyphs, after) is some(gap)
      and not @lacks_word_after[after]
      and not @holds_next_line(letter, glyphs, phrase.start, after, gap) {
    var capital: Edit? = none
    if next_initial is some(at) {
      capital = @heirs.capital_for(letter, glyphs, at) else return :blocked(:fragment)
    }

    // A cut can reach back over a line break that's among emphasis marks.
    needs_break = opening is not none or @precedes_start[after]
    if cutting.cut(letter, Span { start: source.start, end: gap.end }, gap_before) is some(cut)
        and not (needs_break and drops_break_before(letter, cut, source.start)) {
      return :fix(Fix { phrase: cut, capital, is_removal: true })
    }

    // The gap before may still do, as where the phrase ends a link's text.
    failure = :blocked(:markup)
  }

  gap = gap_before else return failure
  if opening is not none or @lacks_word_before[phrase.start] { return failure }
  unwanted = Span { start: gap.start, end: source.end }
  cut = cutting.cut(letter, unwanted, none) else return :blocked(:markup)
  :fix(Fix { phrase: cut, is_removal: true })
}

// Returns a phrase's first letter or digit, if that starts a sentence.
fn Padding.opening(self, letter: Letter, glyphs: [Glyph], wording: Wording) -> Face? {
  phrase = wording.glyphs
  at = phrase.start
    + try glyphs[phrase.start..phrase.end].find_where(glyph => glyph.face.is_word_char())
  if @starts_sentence[at] or starts_by_capital(letter, glyphs, wording) {
    glyphs[at].face
  } else {
    none
  }
}

fn skip_pause(glyphs: [Glyph], at: Size) -> Size {
  if face_at(glyphs, at) is :char(',' | ':') { at + 1 } else { at }
}

// Returns the index that a phrase's capital would pass to, if it has one to pass on.
fn Padding.find_next_initial(self, letter: Letter, glyphs: [Glyph], wording: Wording) -> Size? {
  :char(c) = try @opening(letter, glyphs, wording) else return none
  if not unicode.is_upper(c) and not unicode.is_digit(c) { return none }
  after = skip_pause(glyphs, wording.glyphs.end)
  after + try glyphs[after..].find_where(glyph => not may_lead_word(glyph.face))
}

// Says whether the gap at `after` is all that keeps a new sentence off the line above it. If the
// phrase at `start` is first on its own line, the sentence can take its place there.
fn Padding.holds_next_line(
  self,
  letter: Letter,
  glyphs: [Glyph],
  start: Size,
  after: Size,
  gap: Span,
) -> Bool {
  @precedes_start[after] and breaks_line(letter, gap) and not starts_line(letter, glyphs, start)
}

fn drops_break_before(letter: Letter, cut: Edit, phrase_start: Size) -> Bool {
  breaks_line(letter, Span { start: cut.span.start, end: phrase_start })
    and cut.text.find_in(lines.newlines) is none
}

fn starts_line(letter: Letter, glyphs: [Glyph], at: Size) -> Bool {
  last = glyphs[..at].last_where(glyph => glyph.face is not :char(' ')) else return true
  last.face is :boundary
    or breaks_line(letter, Span { start: last.span.end, end: glyphs[at].span.start })
}

// Guesses from the writer's capital that a phrase starts a sentence, as it does below "Dear Sir,".
fn starts_by_capital(letter: Letter, glyphs: [Glyph], wording: Wording) -> Bool {
  wording.has_added_capital and not follows_own_word(letter, glyphs, wording.glyphs.start)
}

// Says whether a word of the writer's comes before this index on the same line, with only spaces,
// emphasis or comments between.
fn follows_own_word(letter: Letter, glyphs: [Glyph], at: Size) -> Bool {
  last = glyphs[..at].last_where(glyph => glyph.face is not :char(' ' | '%')) else return false
  between = Span { start: last.span.end, end: glyphs[at].span.start }
  last.face.is_word_char()
    and not breaks_line(letter, between)
    and not letter.pieces.overlapping(between).any(piece => letter.is_link_edge(piece))
}

fn breaks_line(letter: Letter, span: Span) -> Bool {
  letter.text_of(span).find_in(lines.newlines) is not none
    or letter.pieces.overlapping(span).any(piece => piece.kind is :hard_break)
}

// Says whether the phrase at this index holds the word that would come next after an earlier cut.
pub fn directly_follows(glyphs: [Glyph], start: Size, cut: Span) -> Bool {
  previous = glyphs[..start].last_where(glyph => {
    is_between = may_lead_word(glyph.face) or glyph.face is :logic(:opens | :closes | :plain)
    glyph.span.start < cut.end or not is_between
  })

  previous is some(glyph) and glyph.span.start < cut.end
}

// Returns the spaces or the plain line break that the glyph at this index stands for.
fn gap_of_glyph(letter: Letter, glyphs: [Glyph], index: Int) -> Span? {
  claim if result is some(gap) { is_gap(glyphs, index, gap) }

  space = try glyphs.get(index)
  next = try glyphs.get(index + 1)
  if space.face is not :char(' ') or next.span.start < space.span.start { return none }
  unseen = letter.pieces.overlapping(Span { start: space.span.start, end: next.span.start })
  if unseen.any(piece => piece.kind is :hard_break) { return none }
  markup = unseen.first_where(piece => piece.kind is not :text | :escape | :soft_break)
  Span {
    start: space.span.start,
    end: min(markup?.span.start else next.span.start, next.span.start),
  }
}

fn is_word(face: Face) -> Bool {
  face.is_wordlike() or (face is :law(law) and law.initial is not none)
}

// A space, or a sign, a bracket or a quotation mark that a word may start with.
fn may_lead_word(face: Face) -> Bool {
  :char(c) = face else return false
  c is ' ' | '#' | '%' | '+' | '@' | '§'
    or spelling.is_opener(c)
    or unicode.category(c) is :currency_symbol
}

// The remedy is the draft at this index, or else it removes or leaves that wording's phrase.
spec fn fills(
  letter: Letter,
  survey: Survey,
  drafts: [Remedy?],
  index: Int,
  remedy: Remedy,
) -> Bool {
  draft = drafts.get(index) else return false
  if draft is not none { return draft == remedy }
  remedy is not :fixed
    and if remedy is :fix(fix) {
      survey.wordings.get(index) is some(wording) and removes(letter, survey.glyphs, wording, fix)
    }
}

// The fix cuts the phrase with the gap after it and any comma or colon before that gap, or else
// with the gap before it. All else that it may do is give one character a capital.
pub spec fn removes(letter: Letter, glyphs: [Glyph], wording: Wording, fix: Fix) -> Bool {
  (cuts_onward(letter, glyphs, wording, fix.phrase)
      or cuts_back(letter, glyphs, wording, fix.phrase))
    and fix.article is none
    and (if fix.capital is some(change) { handover.gives_capital(letter, glyphs, change) })
    and rewrite.stays_in_own_words(letter, fix)
}

spec fn cuts_onward(letter: Letter, glyphs: [Glyph], wording: Wording, change: Edit) -> Bool {
  end = wording.glyphs.end
  any unwanted: Span {
    reaches_gap = ends_in_gap(glyphs, end, unwanted.end)
      or (glyphs.get(end)?.face is some(:char(',' | ':'))
        and ends_in_gap(glyphs, end + 1, unwanted.end))
    unwanted.start == wording.breach.span.start
      and reaches_gap
      and (rewording.cuts(letter, unwanted, none, change) or any kept: Span {
        is_gap(glyphs, wording.glyphs.start - 1, kept)
          and rewording.cuts(letter, unwanted, kept, change)
      })
  }
}

spec fn cuts_back(letter: Letter, glyphs: [Glyph], wording: Wording, change: Edit) -> Bool {
  space = glyphs.get(wording.glyphs.start - 1) else return false
  space.face is :char(' ') and any unwanted: Span {
    unwanted.start == space.span.start
      and unwanted.end == wording.breach.span.end
      and rewording.cuts(letter, unwanted, none, change)
  }
}

// It starts with a space that a reader sees at this index, and ends before what they see next.
spec fn is_gap(glyphs: [Glyph], index: Int, gap: Span) -> Bool {
  glyphs.get(index)?.span.start == gap.start and ends_in_gap(glyphs, index, gap.end)
}

spec fn ends_in_gap(glyphs: [Glyph], index: Int, end: Int) -> Bool {
  glyphs.get(index)?.face is some(:char(' '))
    and glyphs.get(index + 1) is some(next)
    and end <= next.span.start
}
