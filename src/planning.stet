// Decides which findings may be fixed, and why the others may not.
import ./articles { Articles }
import ./balance
import ./breaches { Wording }
import ./edits { Edit, Fix }
import ./handover
import ./markup/markup { Letter }
import ./overlaps
import ./padding { Removal }
import ./permission { is_fix_of, is_permitted, keeps_end_marks, may_be_fixed, narrows }
import ./prose { Glyph }
import ./remedies { Remedy }
import ./replacing
import ./rewrite
import ./selection { Selection }
import ./sentences
import ./span { Span }
import ./surveys { Survey }

// Returns a remedy for each wording. Every match competes, since words that are right, or that a
// writer chose to keep, mustn't be lost to a shorter one. A wording whose rule isn't chosen gets no
// fix here, or a neighbor's fix could count on one that isn't made.
pub fn plan(letter: Letter, survey: Survey, chosen: Selection) -> List<Remedy> {
  require every wording in survey.wordings { survey.matches.get(wording.rank) == wording.glyphs }
  claim result.size == survey.wordings.size
  claim every remedy in result { remedy is not :fixed }
  claim every i in 0..result.size {
    if result[i] is :fix(fix) { is_permitted(letter, survey, survey.wordings[i], fix) }
  }

  claim every i in 0..result.size {
    if result[i] is :fix(_) { keeps_end_marks(survey, survey.wordings[i]) }
  }

  verdicts = rule_out_all(letter, survey, chosen)
  if verdicts.all(verdict => verdict is not none) {
    return verdicts.map(verdict => verdict else panic("each has one"))
  }

  (drafts, removals) = draft_all(letter, survey, verdicts)
  settle(letter, survey, drafts, removals)
}

fn rule_out_all(letter: Letter, survey: Survey, chosen: Selection) -> List<Remedy?> {
  proved require every wording in survey.wordings {
    survey.matches.get(wording.rank) == wording.glyphs
  }

  claim result.size == survey.wordings.size
  claim every verdict in result { verdict is not some(:fix(_) | :fixed) }
  claim every i, wording in survey.wordings {
    if result[i] is none {
      may_be_fixed(letter, survey, wording) and keeps_end_marks(survey, wording)
    }
  }

  is_longest = overlaps.longest(survey.matches)
  survey.wordings.map(
    wording => rule_out(letter, survey, chosen, wording, is_longest[wording.rank])
  )
}

// Tries the reasons that don't depend on what a fix would be, in their table's order. Returns none
// if it's worth working one out.
fn rule_out(
  letter: Letter,
  survey: Survey,
  chosen: Selection,
  wording: Wording,
  is_longest: Bool,
) -> Remedy? {
  claim if result is none { keeps_end_marks(survey, wording) }

  phrase = wording.glyphs
  breach = wording.breach
  if not wording.is_safe or not chosen.includes(breach.rule) { return :advice }
  if survey.allowed.excuse(breach) { return :blocked(:excused) }
  if letter.mistakes.size + survey.allowed.mistakes.size > 0 { return :blocked(:broken_letter) }
  if not is_longest { return :blocked(:overlapped) }
  if letter.pieces.overlapping(breach.span).any(piece => piece.may_be_law) {
    return :blocked(:may_be_law)
  }

  if survey.is_enclosed[phrase.start..phrase.end].has(true) { return :blocked(:enclosed) }
  if survey.joins.is_joined(phrase) { return :blocked(:joined) }
  for at in phrase.start..phrase.end {
    if survey.end_marks.has(at) and not restores_mark(wording, survey.glyphs, at) {
      return :blocked(:sentence_end)
    }
  }

  none
}

// Says whether the phrase ends with the mark at this index, and its replacement with the same one.
fn restores_mark(wording: Wording, glyphs: [Glyph], at: Size) -> Bool {
  term = wording.replacement else return false
  last = term.char_list().last_where(c => not sentences.may_trail_mark(c)) else return false
  glyphs[at].face == :char(last) and sentences.find_final_mark(glyphs[..wording.glyphs.end]) == at
}

// Works out a fix for each wording that has no verdict, as if it were made alone.
fn draft_all(letter: Letter, survey: Survey, verdicts: [Remedy?]) -> (List<Remedy>, List<Removal>) {
  proved require verdicts.size == survey.wordings.size
  proved require every verdict in verdicts { verdict is not some(:fix(_) | :fixed) }
  claim narrows(letter, survey, result.0, result.0)
  claim every i, remedy in result.0 {
    if remedy is :fix(_) { verdicts[i] is none }
  }

  nearby = Articles(letter, survey, is_open: verdicts.map(verdict => verdict is none))
  drafts: List<Remedy?> = List.filled_by(verdicts.size, index => {
    verdicts[index] else draft(letter, survey.glyphs, survey.wordings[index], nearby)
  })

  padding.fill_in(letter, survey, drafts)
}

// Tries the two reasons about articles, and works out a replacement. Returns none for a removal
// that neither reason stops.
fn draft(letter: Letter, glyphs: [Glyph], wording: Wording, nearby: Articles) -> Remedy? {
  claim if result is none { wording.is_removal }
  claim result is not some(:fixed)
  claim if result is some(:fix(fix)) { is_fix_of(letter, glyphs, wording, fix) }

  article: Edit? = match nearby.mend(glyphs, wording) {
    :needless => none
    :by(change) if rewrite.may_make(letter, change) => change
    else => return :blocked(:article)
  }

  if not nearby.suits_next_word(wording) { return :blocked(:article_after) }
  if wording.is_removal { return none }
  term = wording.replacement else return :advice
  phrase = replacing.replace_phrase(letter, wording.breach.span, term) else return :blocked(:markup)
  :fix(Fix { article, phrase })
}

// Takes the fixes that could each be made alone, and leaves those that can't be made together. A
// removal depends on which fixes are made beside it, so each refusal calls for another look.
fn settle(
  letter: Letter,
  survey: Survey,
  take drafts: List<Remedy>,
  removals: [Removal],
) -> List<Remedy> {
  proved require narrows(letter, survey, drafts, drafts)
  claim narrows(letter, survey, old drafts, result)

  loop {
    invariant narrows(letter, survey, old drafts, drafts)

    planned = reconcile(letter, survey, drafts, removals)
    unsound = balance.unsound(letter, planned.filter_map(remedy => remedy.offer()))
    if unsound.is_empty() { return planned }
    for index, remedy in planned {
      if remedy is :fix(fix) and unsound.has(fix.phrase.span) { drafts[index].block(:markup) }
    }

    if not survey.wordings.any(wording => wording.is_removal) { return drafts }
  }
}

// Leaves a removal that directly follows another, and settles who gets each one's capital.
fn reconcile(
  letter: Letter,
  survey: Survey,
  drafts: [Remedy],
  removals: [Removal],
) -> List<Remedy> {
  proved require narrows(letter, survey, drafts, drafts)
  claim narrows(letter, survey, drafts, result)

  var planned = copy drafts, last_cut: Span? = none
  for removal in removals {
    invariant narrows(letter, survey, drafts, planned)

    index = removal.index
    start = survey.wordings[index].glyphs.start
    if last_cut is some(cut) and padding.directly_follows(survey.glyphs, start, cut) {
      planned[index].block(:fragment)
    }

    if removal.initial is some(initial) {
      handover.pass_on(letter, survey, edit planned, index, initial)
    }

    if planned[index] is :fix(fix) { last_cut = fix.phrase.span }
  }

  planned
}
