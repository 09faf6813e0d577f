// Says, for claims, what a fix may do and when it may be made.
import ./articles
import ./breaches { Wording }
import ./capitals
import ./edits { Fix }
import ./exceptions
import ./markup/markup { Letter }
import ./overlaps
import ./padding
import ./prose { Glyph }
import ./remedies { Remedy }
import ./rewording
import ./rewrite
import ./sentences
import ./surveys { Survey }

// The fix replaces or removes this wording's phrase as its rule says, and no rule forbids that.
pub spec fn is_permitted(letter: Letter, survey: Survey, wording: Wording, fix: Fix) -> Bool {
  may_be_fixed(letter, survey, wording) and is_fix_of(letter, survey.glyphs, wording, fix)
}

pub spec fn may_be_fixed(letter: Letter, survey: Survey, wording: Wording) -> Bool {
  wording.is_safe
    and letter.mistakes.is_empty()
    and survey.allowed.mistakes.is_empty()
    and every exception in survey.allowed.items {
      not exceptions.applies(exception, wording.breach)
    }
    and survey.matches.get(wording.rank) == wording.glyphs
    and every rival in 0..survey.matches.size {
      not overlaps.beats(survey.matches, rival, wording.rank)
    }
}

pub spec fn is_fix_of(letter: Letter, glyphs: [Glyph], wording: Wording, fix: Fix) -> Bool {
  rewrite.stays_in_own_words(letter, fix)
    and if wording.is_removal {
      padding.removes(letter, glyphs, wording, fix)
    } else {
      replaces(letter, glyphs, wording, fix)
    }
}

// It puts the term in the phrase's place, perhaps with a removed phrase's capital. All else that it
// may do is turn "a" into "an", or "an" into "a".
spec fn replaces(letter: Letter, glyphs: [Glyph], wording: Wording, fix: Fix) -> Bool {
  term = wording.replacement else return false
  phrase = wording.breach.span
  (rewording.rewords(letter, phrase, term, fix.phrase) or any text: Text {
    capitals.capitalizes(term, text) and rewording.rewords(letter, phrase, text, fix.phrase)
  })
    and fix.capital is none
    and if fix.article is some(change) { articles.adds_or_drops_n(glyphs, change) }
}

// If a mark in the phrase ends a sentence, both the phrase and its replacement end with that mark.
// So no such mark is in a phrase that's removed.
pub spec fn keeps_end_marks(survey: Survey, wording: Wording) -> Bool {
  glyphs = survey.glyphs
  every at in wording.glyphs.start..wording.glyphs.end {
    if survey.end_marks.has(at) {
      glyphs.get(at)?.face is some(:char(mark))
        and wording.replacement is some(term)
        and ends_with(term.char_list(), mark)
        and every later in at + 1..wording.glyphs.end { is_trailing(glyphs.get(later)?.face) }
    }
  }
}

spec fn ends_with(term: [Char], mark: Char) -> Bool {
  any at in 0..term.size {
    term[at] == mark and every later in at + 1..term.size { sentences.may_trail_mark(term[later]) }
  }
}

spec fn is_trailing(face: prose.Face?) -> Bool {
  face is some(:logic(_)) or (face is some(:char(c)) and sentences.may_trail_mark(c))
}

// Each of the later remedies' fixes is right for its wording, which had a fix in the earlier ones.
pub spec fn narrows(letter: Letter, survey: Survey, earlier: [Remedy], later: [Remedy]) -> Bool {
  wordings = survey.wordings
  earlier.size == wordings.size and later.size == wordings.size and every i in 0..later.size {
    later[i] is not :fixed
      and if later[i] is :fix(fix) {
        earlier[i] is :fix(_) and is_fix_of(letter, survey.glyphs, wordings[i], fix)
      }
  }
}
