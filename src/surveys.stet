// All that's found in a letter, before it's decided what to report or to fix.
import ./breaches { Breach, Wording }
import ./exceptions { Exception, Exceptions }
import ./joins { Joins }
import ./markup/markup { Letter, Mistake }
import ./prose { Glyph }
import ./selection { Selection }
import ./span { Span }

pub data Survey {
  glyphs: List<Glyph>,
  is_start: List<Bool>,     // whether a sentence starts at each glyph
  end_marks: Set<Size>,     // the glyphs that end one
  is_enclosed: List<Bool>,  // whether each glyph is in quotation marks or square brackets
  joins: Joins,
  matches: List<Span>,  // the glyphs of every match, including those that need no mending
  wordings: List<Wording>,
  lengths: List<Breach>,
  allowed: Exceptions,
}

pub fn Survey.reports(self, chosen: Selection, breach: Breach) -> Bool {
  chosen.includes(breach.rule) and not @allowed.excuse(breach)
}

pub spec fn Survey.mistakes(self, letter: Letter) -> [Mistake] {
  letter.mistakes + @allowed.mistakes
}

pub spec fn Survey.breaches(self) -> [Breach] {
  @lengths + @wordings.map(wording => wording.breach)
}

pub spec fn Survey.must_report(self, chosen: Selection, breach: Breach) -> Bool {
  chosen.includes(breach.rule) and not @excuses(breach)
}

spec fn Survey.excuses(self, breach: Breach) -> Bool {
  any exception in @allowed.items { exceptions.applies(exception, breach) }
}

pub spec fn Survey.needs(self, exception: Exception) -> Bool {
  any breach in @breaches() { exceptions.applies(exception, breach) }
}
