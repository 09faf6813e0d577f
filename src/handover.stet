// Passes a removed phrase's capital on to the next word, or to that word's replacement.
import unicode
import ./breaches { Wording }
import ./capitals
import ./edits { Edit, Fix }
import ./markup/markup { Letter }
import ./neighbors
import ./permission { narrows }
import ./prose { Glyph }
import ./remedies { Remedy }
import ./replacing
import ./rewording
import ./rewrite
import ./span { Span }
import ./spelling
import ./surveys { Survey }

// The typed character that's owed a capital.
pub data Initial { span: Span, starts_name: Bool }

// Says which of a letter's words can take a capital.
pub type Heirs {
  // A word at each glyph may be quoted, or be part of a field or an address.
  is_never_rewritten: List<Bool>,
  names: Names,
}

pub fn Heirs.new(survey: Survey) -> Heirs {
  runs_into_value = neighbors.may_follow(survey.glyphs, (face, _) => {
    if face is :value {
      true
    } else if face.is_spacelike() or face is :char('—') {
      false
    } else {
      none
    }
  })

  Heirs {
    is_never_rewritten: List.filled_by(survey.glyphs.size, at => {
      survey.is_enclosed[at] or survey.joins.is_joined_before(at) or runs_into_value[at]
    }),
    names: Names(survey.glyphs),
  }
}

pub fn Heirs.initial_at(self, glyphs: [Glyph], at: Size) -> Initial {
  Initial { span: glyphs[at].span, starts_name: @names.start_at(glyphs, at) }
}

// Gives the word at this index a capital, as it's typed.
pub fn Heirs.capital_for(self, letter: Letter, glyphs: [Glyph], at: Size) -> Edit? {
  claim if result is some(change) {
    gives_capital(letter, glyphs, change) and rewrite.may_make(letter, change)
  }

  :char(c) = glyphs[at].face else return none
  if @is_never_rewritten[at] { return none }
  span = glyphs[at].span
  text = if unicode.is_lower(c) { capitals.capital_of(c) } else { "{letter.text_of(span)}" }
  change = Edit { span, text }
  if rewrite.may_make(letter, change) { change } else { none }
}

// Settles the capital of the removal at this index, now that it's known which words are replaced.
// If the next word is, its term takes the capital in its place. The removal is left if the word or
// the term is a name, or if the term can't have a capital.
pub fn pass_on(
  letter: Letter,
  survey: Survey,
  edit planned: List<Remedy>,
  removal: Size,
  initial: Initial,
) {
  proved require narrows(letter, survey, planned, planned)
  claim narrows(letter, survey, old planned, planned)

  heir = find_heir(survey.wordings, planned, removal, initial.span) else {
    if initial.starts_name { planned[removal].block(:fragment) }
    return
  }

  wording = survey.wordings[heir]
  if wording.replacement is some(term) and is_name(term) { planned[removal].block(:fragment) }
  if planned[removal] is not :fix(_) { return }
  phrase = with_capital(letter, wording) else return planned[removal].block(:fragment)
  if edit planned[heir] is :fix(replacement) { replacement.phrase = phrase }
  if edit planned[removal] is :fix(cut) { cut.capital = none }
}

// Returns the index of the replacement, after a removal, that takes away the letter at `initial`.
fn find_heir(wordings: [Wording], planned: [Remedy], removal: Size, initial: Span) -> Size? {
  claim if result is some(heir) {
    removal < heir < wordings.size and not wordings[heir].is_removal
  }

  for index in removal + 1..wordings.size {
    wording = wordings[index]
    if wording.breach.span.start > initial.start { break }
    is_replaced = planned[index] is :fix(_) and not wording.is_removal
    if is_replaced and wording.breach.span.contains(initial) { return index }
  }

  none
}

fn with_capital(letter: Letter, wording: Wording) -> Edit? {
  term = try capitals.with_initial(try wording.replacement)
  replacing.replace_phrase(letter, wording.breach.span, term)
}

// Finds names such as "eVisa", whose first letter is small and whose second is a capital, in any
// branch of the template.
type Names { precedes_capital: List<Bool> }

fn Names.new(glyphs: [Glyph]) -> Names {
  Names {
    precedes_capital: neighbors.may_follow(glyphs, (face, _) => match face {
      :char(c) if spelling.straighten(c) is '-' | '\'' | '0'..='9' => none
      :char(c) => unicode.is_upper(c)
      else => false
    }),
  }
}

fn Names.start_at(self, glyphs: [Glyph], at: Size) -> Bool {
  glyphs[at].face is :char(c) and unicode.is_lower(c) and @precedes_capital[at + 1]
}

// A term is judged as it would be in a letter.
fn is_name(term: Str) -> Bool {
  glyphs = term.char_list().map(c => Glyph { face: :char(c), span: Span { start: 0, end: 0 } })
  at = glyphs.find_where(glyph => glyph.face.is_word_char()) else return false
  Names(glyphs).start_at(glyphs, at)
}

// The edit covers one character, and puts its capital there or leaves it as it was.
pub spec fn gives_capital(letter: Letter, glyphs: [Glyph], change: Edit) -> Bool {
  any glyph in glyphs {
    glyph.span == change.span
      and glyph.face is :char(c)
      and (change.text == capitals.capital_of(c)
        or change.text.bytes == rewording.bytes_at(letter, change.span))
  }
}
