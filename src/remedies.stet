// Decides which findings may be fixed, and why the others may not.
import ./articles { Articles }
import ./balance
import ./breaches { Wording }
import ./capitals
import ./edits { Edit, Fix }
import ./exceptions { Exceptions }
import ./markup/markup { Letter }
import ./overlaps
import ./padding { Padding }
import ./prose { Glyph }
import ./rewording
import ./rewrite
import ./selection { Selection }
import ./sentences
import ./span { Span }
import ./surveys { Survey }

pub type Remedy =
  | advice  // the style has no safe fix, or the rule isn't chosen
  | fix(Fix)
  | blocked(Obstacle)
  | fixed

pub table Obstacle | reason: Str {
  excused          | "an exception covers it"
  broken_letter    | "the letter has broken markup or a broken exception"
  overlapped       | "it overlaps a match that's at least as long"
  may_be_law       | "it may be part of the quotation above"
  enclosed         | "it's in quotation marks or brackets"
  joined           | "it's joined to something else"
  sentence_end     | "its punctuation may end the sentence"
  article          | `check the "a" or "an" before it`
  article_after    | `check the "a" or "an" after it`
  fragment         | "what's left may not read as a sentence"
  markup           | "replacing it would disturb the markup"
}

pub fn Remedy.offer(self) -> Fix? {
  if self is :fix(fix) { fix } else { none }
}

// Returns a remedy for each wording. Every match competes, since words that are right, or that a
// writer chose to keep, mustn't be lost to a shorter one. A wording whose rule isn't chosen gets no
// fix here, or a neighbor's fix could count on one that isn't made.
pub fn plan(letter: Letter, survey: Survey, chosen: Selection) -> List<Remedy> {
  require every wording in survey.wordings { survey.matches.get(wording.rank) == wording.glyphs }
  claim result.size == survey.wordings.size
  claim every remedy in result { remedy is not :fixed }
  claim every i in 0..result.size {
    if result[i] is :fix(fix) { is_permitted(letter, survey, survey.wordings[i], fix) }
  }

  claim every i in 0..result.size {
    if result[i] is :fix(_) { keeps_end_marks(survey, survey.wordings[i]) }
  }

  glyphs = survey.glyphs
  wordings = survey.wordings
  is_longest = overlaps.longest(survey.matches)
  verdicts = List.filled_by(wordings.size, index => {
    obstacle = doubt_about(letter, survey, wordings[index])
    rule_out(
      letter,
      wordings[index],
      survey.allowed,
      chosen,
      if is_longest[wordings[index].rank] { obstacle } else { :overlapped },
    )
  })

  is_open = verdicts.map(verdict => verdict is none)
  if not is_open.has(true) {
    return verdicts.map(verdict => verdict else panic("none is open"))
  }

  nearby = Articles(letter, survey, is_open)
  padded: Padding? = if wordings.any(wording => wording.is_removal) {
    Padding(letter, survey)
  } else {
    none
  }

  var drafts = List.filled_by(wordings.size, index => {
    verdicts[index] else draft(letter, glyphs, wordings[index], nearby, padded)
  })

  // A removal depends on which fixes are made beside it, so each refusal calls for another look.
  spec first = drafts
  loop {
    invariant narrows(letter, glyphs, wordings, first, drafts)

    remedies = reconcile(letter, glyphs, wordings, drafts, padded)
    unsound = balance.unsound(letter, remedies.filter_map(remedy => remedy.offer()))
    if unsound.is_empty() { return remedies }
    for index, remedy in remedies {
      invariant narrows(letter, glyphs, wordings, first, drafts)

      if remedy is :fix(fix) and unsound.has(fix.phrase.span) { drafts[index] = :blocked(:markup) }
    }

    if padded is none { return drafts }
  }
}

// Leaves a removal that directly follows another or would spoil a name, and passes capitals on to
// replacements.
fn reconcile(
  letter: Letter,
  glyphs: [Glyph],
  wordings: [Wording],
  drafts: [Remedy],
  padded: Padding?,
) -> List<Remedy> {
  proved require narrows(letter, glyphs, wordings, drafts, drafts)
  claim narrows(letter, glyphs, wordings, drafts, result)

  var remedies = copy drafts, last_cut: Span? = none
  for index, wording in wordings {
    invariant narrows(letter, glyphs, wordings, drafts, remedies)

    if not wording.is_removal or remedies[index] is not :fix(_) | :blocked(:markup) { continue }
    if last_cut is some(cut) and padding.directly_follows(glyphs, wording.glyphs.start, cut) {
      remedies[index] = :blocked(:fragment)
    }

    context = padded else panic("it's worked out for a letter that has padding")
    if spoils_name(letter, glyphs, wordings, drafts, index, context) {
      remedies[index] = :blocked(:fragment)
    }

    removal = remedies[index].offer() else continue
    if removal.capital is some(capital)
        and find_heir(wordings, drafts, index, capital.span) is some(heir) {
      replacement = with_capital(letter, wordings[heir], remedies[heir]) else {
        remedies[index] = :blocked(:fragment)
        continue
      }

      remedies[heir] = :fix(replacement)
      remedies[index] = :fix(Fix { ..removal, capital: none })
    }

    last_cut = removal.phrase.span
  }

  remedies
}

// Each of the later remedies' fixes is right for its wording, which had a fix in the earlier ones.
spec fn narrows(
  letter: Letter,
  glyphs: [Glyph],
  wordings: [Wording],
  earlier: [Remedy],
  later: [Remedy],
) -> Bool {
  earlier.size == wordings.size and later.size == wordings.size and every i in 0..later.size {
    later[i] is not :fixed
      and if later[i] is :fix(fix) {
        earlier[i] is :fix(_) and is_fix_of(letter, glyphs, wordings[i], fix)
      }
  }
}

// Says whether a removal's capital would pass to a word or a term such as "eVisa".
fn spoils_name(
  letter: Letter,
  glyphs: [Glyph],
  wordings: [Wording],
  drafts: [Remedy],
  removal: Size,
  padded: Padding,
) -> Bool {
  at = padded.find_next_initial(letter, glyphs, wordings[removal]) else return false
  heir = find_heir(wordings, drafts, removal, glyphs[at].span)
    else return padded.has_small_initial(glyphs, at)

  wordings[heir].replacement is some(term) and padding.term_has_small_initial(term)
}

// Returns the index of the replacement, after a removal, that takes away the letter at `initial`.
fn find_heir(wordings: [Wording], drafts: [Remedy], removal: Size, initial: Span) -> Size? {
  claim if result is some(heir) {
    removal < heir < wordings.size and not wordings[heir].is_removal
  }

  for index in removal + 1..wordings.size {
    wording = wordings[index]
    if wording.breach.span.start > initial.start { break }
    is_replaced = drafts[index] is :fix(_) and not wording.is_removal
    if is_replaced and wording.breach.span.contains(initial) { return index }
  }

  none
}

fn with_capital(letter: Letter, wording: Wording, remedy: Remedy) -> Fix? {
  term = try capitals.with_initial(try wording.replacement)
  Fix {
    ..try remedy.offer(),
    phrase: try rewrite.replace_phrase(letter, wording.breach.span, term),
  }
}

// The fix replaces or removes this wording's phrase as its rule says, and no rule forbids that.
pub spec fn is_permitted(letter: Letter, survey: Survey, wording: Wording, fix: Fix) -> Bool {
  wording.is_safe
    and is_fix_of(letter, survey.glyphs, wording, fix)
    and letter.mistakes.is_empty()
    and survey.allowed.mistakes.is_empty()
    and every exception in survey.allowed.items {
      not exceptions.applies(exception, wording.breach)
    }
    and survey.matches.get(wording.rank) == wording.glyphs
    and every rival in 0..survey.matches.size {
      not overlaps.beats(survey.matches, rival, wording.rank)
    }
}

spec fn is_fix_of(letter: Letter, glyphs: [Glyph], wording: Wording, fix: Fix) -> Bool {
  rewrite.stays_in_own_words(letter, fix)
    and if wording.is_removal {
      padding.removes(letter, glyphs, wording, fix)
    } else {
      replaces(letter, glyphs, wording, fix)
    }
}

// It puts the term in the phrase's place, perhaps with a removed phrase's capital. All else that it
// may do is turn "a" into "an", or "an" into "a".
spec fn replaces(letter: Letter, glyphs: [Glyph], wording: Wording, fix: Fix) -> Bool {
  term = wording.replacement else return false
  phrase = wording.breach.span
  (rewording.rewords(letter, phrase, term, fix.phrase) or any text: Text {
    capitals.capitalizes(term, text) and rewording.rewords(letter, phrase, text, fix.phrase)
  })
    and fix.capital is none
    and if fix.article is some(change) { articles.adds_or_drops_n(glyphs, change) }
}

// If a mark in the phrase ends a sentence, both the phrase and its replacement end with that mark.
// So no such mark is in a phrase that's removed.
pub spec fn keeps_end_marks(survey: Survey, wording: Wording) -> Bool {
  glyphs = survey.glyphs
  every at in wording.glyphs.start..wording.glyphs.end {
    if survey.end_marks.has(at) {
      glyphs.get(at)?.face is some(:char(mark))
        and wording.replacement is some(term)
        and ends_with(term.char_list(), mark)
        and every later in at + 1..wording.glyphs.end { is_trailing(glyphs.get(later)?.face) }
    }
  }
}

spec fn ends_with(term: [Char], mark: Char) -> Bool {
  any at in 0..term.size {
    term[at] == mark and every later in at + 1..term.size { sentences.may_trail_mark(term[later]) }
  }
}

spec fn is_trailing(face: prose.Face?) -> Bool {
  face is some(:logic(_)) or (face is some(:char(c)) and sentences.may_trail_mark(c))
}

fn doubt_about(letter: Letter, survey: Survey, wording: Wording) -> Obstacle? {
  claim if result is none { keeps_end_marks(survey, wording) }

  if letter.pieces.overlapping(wording.breach.span).any(piece => piece.may_be_law) {
    return :may_be_law
  }

  if survey.is_enclosed[wording.glyphs.start..wording.glyphs.end].has(true) { return :enclosed }
  if survey.joins.is_joined(wording.glyphs) { return :joined }
  for at in wording.glyphs.start..wording.glyphs.end {
    if survey.end_marks.has(at) and not restores_mark(wording, survey.glyphs, at) {
      return :sentence_end
    }
  }

  none
}

// Says whether the phrase ends with the mark at this index, and its replacement with the same one.
fn restores_mark(wording: Wording, glyphs: [Glyph], at: Size) -> Bool {
  term = wording.replacement else return false
  last = term.char_list().last_where(c => not sentences.may_trail_mark(c)) else return false
  glyphs[at].face == :char(last) and sentences.find_final_mark(glyphs[..wording.glyphs.end]) == at
}

// Returns none if it's worth working out a fix.
fn rule_out(
  letter: Letter,
  wording: Wording,
  allowed: Exceptions,
  chosen: Selection,
  obstacle: Obstacle?,
) -> Remedy? {
  if not wording.is_safe or not chosen.includes(wording.breach.rule) { return :advice }
  if allowed.excuse(wording.breach) { return :blocked(:excused) }
  if letter.mistakes.size > 0 or allowed.mistakes.size > 0 { return :blocked(:broken_letter) }
  :blocked(try obstacle)
}

fn draft(
  letter: Letter,
  glyphs: [Glyph],
  wording: Wording,
  nearby: Articles,
  padded: Padding?,
) -> Remedy {
  claim result is not :fixed
  claim if result is :fix(fix) { is_fix_of(letter, glyphs, wording, fix) }

  article: Edit? = match nearby.mend(glyphs, wording) {
    :needless => none
    :by(change) if rewrite.may_make(letter, change) => change
    else => return :blocked(:article)
  }

  if not nearby.suits_next_word(wording) { return :blocked(:article_after) }
  if wording.is_removal {
    context = padded else panic("it's worked out for a letter that has padding")
    return match context.remove(letter, glyphs, wording) {
      :by(fix) => :fix(fix)
      :leaves_fragment => :blocked(:fragment)
      :disturbs_markup => :blocked(:markup)
    }
  }

  term = wording.replacement else return :advice
  phrase = rewrite.replace_phrase(letter, wording.breach.span, term) else return :blocked(:markup)
  :fix(Fix { article, phrase })
}
