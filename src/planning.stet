// Decides which findings may be fixed, and why the others may not.
import ./articles { Articles }
import ./balance
import ./breaches { Wording }
import ./capitals
import ./edits { Edit, Fix }
import ./markup/markup { Letter }
import ./overlaps
import ./padding { Padding }
import ./permission { is_fix_of, is_permitted, keeps_end_marks, narrows }
import ./prose { Glyph }
import ./remedies { Remedy }
import ./rewrite
import ./selection { Selection }
import ./sentences
import ./span { Span }
import ./surveys { Survey }

// Returns a remedy for each wording. Every match competes, since words that are right, or that a
// writer chose to keep, mustn't be lost to a shorter one. A wording whose rule isn't chosen gets no
// fix here, or a neighbor's fix could count on one that isn't made.
pub fn plan(letter: Letter, survey: Survey, chosen: Selection) -> List<Remedy> {
  require every wording in survey.wordings { survey.matches.get(wording.rank) == wording.glyphs }
  claim result.size == survey.wordings.size
  claim every remedy in result { remedy is not :fixed }
  claim every i in 0..result.size {
    if result[i] is :fix(fix) { is_permitted(letter, survey, survey.wordings[i], fix) }
  }

  claim every i in 0..result.size {
    if result[i] is :fix(_) { keeps_end_marks(survey, survey.wordings[i]) }
  }

  glyphs = survey.glyphs
  wordings = survey.wordings
  is_longest = overlaps.longest(survey.matches)
  verdicts = List.filled_by(wordings.size, index => {
    wording = wordings[index]
    rule_out(letter, survey, chosen, wording, is_longest[wording.rank])
  })

  is_open = verdicts.map(verdict => verdict is none)
  if not is_open.has(true) {
    return verdicts.map(verdict => verdict else panic("none is open"))
  }

  nearby = Articles(letter, survey, is_open)
  padded: Padding? = if wordings.any(wording => wording.is_removal) {
    Padding(letter, survey)
  } else {
    none
  }

  var drafts = List.filled_by(wordings.size, index => {
    verdicts[index] else draft(letter, glyphs, wordings[index], nearby, padded)
  })

  // A removal depends on which fixes are made beside it, so each refusal calls for another look.
  spec first = drafts
  loop {
    invariant narrows(letter, glyphs, wordings, first, drafts)

    settled = reconcile(letter, glyphs, wordings, drafts, padded)
    unsound = balance.unsound(letter, settled.filter_map(remedy => remedy.offer()))
    if unsound.is_empty() { return settled }
    for index, remedy in settled {
      invariant narrows(letter, glyphs, wordings, first, drafts)

      if remedy is :fix(fix) and unsound.has(fix.phrase.span) { drafts[index].block(:markup) }
    }

    if padded is none { return drafts }
  }
}

// Tries the reasons that don't depend on what a fix would be, in their table's order. Returns none
// if it's worth working one out.
fn rule_out(
  letter: Letter,
  survey: Survey,
  chosen: Selection,
  wording: Wording,
  is_longest: Bool,
) -> Remedy? {
  claim if result is none { keeps_end_marks(survey, wording) }

  phrase = wording.glyphs
  breach = wording.breach
  if not wording.is_safe or not chosen.includes(breach.rule) { return :advice }
  if survey.allowed.excuse(breach) { return :blocked(:excused) }
  if letter.mistakes.size + survey.allowed.mistakes.size > 0 { return :blocked(:broken_letter) }
  if not is_longest { return :blocked(:overlapped) }
  if letter.pieces.overlapping(breach.span).any(piece => piece.may_be_law) {
    return :blocked(:may_be_law)
  }

  if survey.is_enclosed[phrase.start..phrase.end].has(true) { return :blocked(:enclosed) }
  if survey.joins.is_joined(phrase) { return :blocked(:joined) }
  for at in phrase.start..phrase.end {
    if survey.end_marks.has(at) and not restores_mark(wording, survey.glyphs, at) {
      return :blocked(:sentence_end)
    }
  }

  none
}

// Says whether the phrase ends with the mark at this index, and its replacement with the same one.
fn restores_mark(wording: Wording, glyphs: [Glyph], at: Size) -> Bool {
  term = wording.replacement else return false
  last = term.char_list().last_where(c => not sentences.may_trail_mark(c)) else return false
  glyphs[at].face == :char(last) and sentences.find_final_mark(glyphs[..wording.glyphs.end]) == at
}

// Works out a wording's fix, and tries the rest of the reasons on the way.
fn draft(
  letter: Letter,
  glyphs: [Glyph],
  wording: Wording,
  nearby: Articles,
  padded: Padding?,
) -> Remedy {
  claim result is not :fixed
  claim if result is :fix(fix) { is_fix_of(letter, glyphs, wording, fix) }

  article: Edit? = match nearby.mend(glyphs, wording) {
    :needless => none
    :by(change) if rewrite.may_make(letter, change) => change
    else => return :blocked(:article)
  }

  if not nearby.suits_next_word(wording) { return :blocked(:article_after) }
  if wording.is_removal {
    context = padded else panic("it's worked out for a letter that has padding")
    return match context.remove(letter, glyphs, wording) {
      :by(fix) => :fix(fix)
      :leaves_fragment => :blocked(:fragment)
      :disturbs_markup => :blocked(:markup)
    }
  }

  term = wording.replacement else return :advice
  phrase = rewrite.replace_phrase(letter, wording.breach.span, term) else return :blocked(:markup)
  :fix(Fix { article, phrase })
}

// Leaves a removal that directly follows another or would spoil a name, and passes capitals on to
// replacements.
fn reconcile(
  letter: Letter,
  glyphs: [Glyph],
  wordings: [Wording],
  drafts: [Remedy],
  padded: Padding?,
) -> List<Remedy> {
  proved require narrows(letter, glyphs, wordings, drafts, drafts)
  claim narrows(letter, glyphs, wordings, drafts, result)

  var settled = copy drafts, last_cut: Span? = none
  for index, wording in wordings {
    invariant narrows(letter, glyphs, wordings, drafts, settled)

    if not wording.is_removal or settled[index] is not :fix(_) | :blocked(:markup) { continue }
    if last_cut is some(cut) and padding.directly_follows(glyphs, wording.glyphs.start, cut) {
      settled[index].block(:fragment)
    }

    context = padded else panic("it's worked out for a letter that has padding")
    if spoils_name(letter, glyphs, wordings, drafts, index, context) {
      settled[index].block(:fragment)
    }

    removal = settled[index].offer() else continue
    if removal.capital is some(capital)
        and find_heir(wordings, drafts, index, capital.span) is some(heir) {
      replacement = with_capital(letter, wordings[heir], settled[heir]) else {
        settled[index].block(:fragment)
        continue
      }

      settled[heir] = :fix(replacement)
      settled[index] = :fix(Fix { ..removal, capital: none })
    }

    last_cut = removal.phrase.span
  }

  settled
}

// Says whether a removal's capital would pass to a word or a term such as "eVisa".
fn spoils_name(
  letter: Letter,
  glyphs: [Glyph],
  wordings: [Wording],
  drafts: [Remedy],
  removal: Size,
  padded: Padding,
) -> Bool {
  at = padded.find_next_initial(letter, glyphs, wordings[removal]) else return false
  heir = find_heir(wordings, drafts, removal, glyphs[at].span)
    else return padded.has_small_initial(glyphs, at)

  wordings[heir].replacement is some(term) and padding.term_has_small_initial(term)
}

// Returns the index of the replacement, after a removal, that takes away the letter at `initial`.
fn find_heir(wordings: [Wording], drafts: [Remedy], removal: Size, initial: Span) -> Size? {
  claim if result is some(heir) {
    removal < heir < wordings.size and not wordings[heir].is_removal
  }

  for index in removal + 1..wordings.size {
    wording = wordings[index]
    if wording.breach.span.start > initial.start { break }
    is_replaced = drafts[index] is :fix(_) and not wording.is_removal
    if is_replaced and wording.breach.span.contains(initial) { return index }
  }

  none
}

fn with_capital(letter: Letter, wording: Wording, remedy: Remedy) -> Fix? {
  term = try capitals.with_initial(try wording.replacement)
  Fix {
    ..try remedy.offer(),
    phrase: try rewrite.replace_phrase(letter, wording.breach.span, term),
  }
}
