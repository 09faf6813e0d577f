// Checks one letter against a style.
import ./breaches { Breach, Wording }
import ./edits { Fix }
import ./exceptions { Exception, Exceptions }
import ./markup/markup { Letter, Mistake }
import ./phrases
import ./prose { Glyph }
import ./remedies { Remedy }
import ./rewrite
import ./selection { Selection }
import ./sentences
import ./span { Span }
import ./style { Style }

// The label is a rule's name, or else has a space in it, which no rule's name can.
pub data Finding { at: Size, label: Text, message: Text, remedy: Remedy = :advice }

pub type Checker { pub readonly house: Style, pub readonly chosen: Selection, index: phrases.Index }

pub fn Checker.new(take house: Style, take chosen: Selection = :all) -> Checker {
  index = phrases.Index(house.wordings)
  Checker { house, chosen, index }
}

// All that's found in a letter, before it's decided what to report or to fix.
pub data Survey {
  glyphs: List<Glyph>,
  is_start: List<Bool>,
  end_marks: Set<Size>,
  matches: List<Span>,  // the glyphs of every match, including those that need no mending
  wordings: List<Wording>,
  lengths: List<Breach>,
  allowed: Exceptions,
}

pub fn Checker.survey(self, letter: Letter) -> Survey {
  claim every wording in result.wordings {
    if wording.is_safe {
      any rule in @house.wordings { rule.is_safe and rule.name == wording.breach.rule }
    }
  }

  claim every wording in result.wordings {
    wording.spans_its(result.glyphs) and any rule in @house.wordings { wording.follows(rule) }
  }

  claim every wording in result.wordings { wording.asks_for_change(result.glyphs) }
  claim result.matches == @index.find(result.glyphs).map(one => one.glyphs)
  claim every j in 0..result.wordings.size {
    every i in 0..j { result.wordings[i].rank < result.wordings[j].rank }
  }

  claim every exception in result.allowed.items { exceptions.is_marked(letter, exception) }

  glyphs = prose.glyphs_of(letter)
  split = sentences.split(glyphs)
  found = @index.find(glyphs)
  wordings = breaches.of_wording(@house.wordings, found, glyphs, split.is_start)
  lengths = @house.limits.flat_map(rule => breaches.of_limit(rule, glyphs, split.sentences))
  allowed = exceptions.read(letter, @house)
  Survey {
    glyphs,
    is_start: take split.is_start,
    end_marks: take split.end_marks,
    matches: found.map(one => one.glyphs),
    wordings,
    lengths,
    allowed,
  }
}

// The findings about wording come last, in the order of the source.
pub fn Checker.review(self, letter: Letter) -> List<Finding> {
  claim @survey(letter).is_all_in(letter, @chosen, result)
  claim every finding in result { @survey(letter).warrants(letter, @chosen, finding) }
  claim every finding in result { finding.remedy is not :fixed }
  claim every finding in result {
    if finding.remedy is :fix(fix) { rewrite.stays_in_own_words(letter, fix) }
  }

  claim every finding in result {
    if finding.remedy is :fix(fix) { @survey(letter).permits(letter, finding, fix) }
  }

  claim every finding in result {
    if finding.remedy is :fix(_) {
      @chosen.includes(finding.label)
        and any rule in @house.wordings { rule.is_safe and rule.name == finding.label }
    }
  }

  survey = @survey(letter)
  survey.of_mistakes(letter)
    + survey.of_exceptions()
    + survey.of_lengths(@chosen)
    + survey.of_wordings(letter, @chosen)
}

fn Survey.of_mistakes(self, letter: Letter) -> List<Finding> {
  claim every mistake in @mistakes(letter) {
    any finding in result { finding.complains_of(mistake) }
  }

  claim every finding in result {
    @has_mistake_for(letter, finding) and finding.remedy is :advice
  }

  letter.mistakes.map(mistake => of_mistake("broken markup", mistake))
    + @allowed.mistakes.map(mistake => of_mistake("broken exception", mistake))
}

fn Survey.of_exceptions(self) -> List<Finding> {
  claim every exception in @allowed.items {
    @needs(exception) or any finding in result { finding.calls_unused(exception) }
  }

  claim every finding in result { @has_unused_for(finding) and finding.remedy is :advice }

  @allowed.unused(@lengths + @wordings.map(wording => wording.breach)).map(of_unused)
}

fn Survey.of_lengths(self, chosen: Selection) -> List<Finding> {
  claim every breach in @lengths {
    not @must_report(chosen, breach) or any finding in result { finding.tells_of(breach) }
  }

  claim every finding in result {
    @has_breach_for(chosen, finding) and finding.remedy is :advice
  }

  @lengths.filter(breach => @reports(chosen, breach)).map(breach => of_breach(breach, :advice))
}

fn Survey.of_wordings(self, letter: Letter, chosen: Selection) -> List<Finding> {
  claim every wording in @wordings {
    not @must_report(chosen, wording.breach)
      or any finding in result { finding.tells_of(wording.breach) }
  }

  claim every finding in result {
    @has_breach_for(chosen, finding) and finding.remedy is not :fixed
  }

  claim every finding in result {
    if finding.remedy is :fix(fix) {
      @permits(letter, finding, fix)
        and rewrite.stays_in_own_words(letter, fix)
        and any wording in @wordings { wording.is_safe and finding.tells_of(wording.breach) }
    }
  }

  var findings = List<Finding>()
  planned =
    remedies.plan(letter, @glyphs, @is_start, @end_marks, @matches, @wordings, @allowed, chosen)
  for index, remedy in planned {
    breach = @wordings[index].breach
    if @reports(chosen, breach) { findings.push(of_breach(breach, remedy)) }
  }

  findings
}

fn Survey.reports(self, chosen: Selection, breach: Breach) -> Bool {
  chosen.includes(breach.rule) and not @allowed.excuse(breach)
}

// Every breach of a chosen rule that no exception applies to is among the findings. So is every
// unused exception and every mistake, whichever rules are chosen.
pub spec fn Survey.is_all_in(self, letter: Letter, chosen: Selection, findings: [Finding]) -> Bool {
  (every breach in @breaches() {
    not @must_report(chosen, breach) or any finding in findings { finding.tells_of(breach) }
  })
    and (every exception in @allowed.items {
      @needs(exception) or any finding in findings { finding.calls_unused(exception) }
    })
    and (every mistake in @mistakes(letter) {
      any finding in findings { finding.complains_of(mistake) }
    })
}

// The finding is one of those. So nothing that's excused or left out is reported, nor an exception
// that's used, even by a rule that's left out.
spec fn Survey.warrants(self, letter: Letter, chosen: Selection, finding: Finding) -> Bool {
  @has_breach_for(chosen, finding) or @has_unused_for(finding) or @has_mistake_for(letter, finding)
}

// The fix replaces or removes the phrase that this finding is about, and keeps every rule for a
// fix.
pub spec fn Survey.permits(self, letter: Letter, finding: Finding, fix: Fix) -> Bool {
  any wording in @wordings {
    finding.tells_of(wording.breach)
      and remedies.is_permitted(letter, @glyphs, @matches, @allowed, wording, fix)
      and remedies.keeps_end_marks(wording, @glyphs, @end_marks)
  }
}

spec fn Survey.has_breach_for(self, chosen: Selection, finding: Finding) -> Bool {
  any breach in @breaches() { finding.tells_of(breach) and @must_report(chosen, breach) }
}

spec fn Survey.has_unused_for(self, finding: Finding) -> Bool {
  any exception in @allowed.items { finding.calls_unused(exception) and not @needs(exception) }
}

spec fn Survey.has_mistake_for(self, letter: Letter, finding: Finding) -> Bool {
  any mistake in @mistakes(letter) { finding.complains_of(mistake) }
}

spec fn Survey.mistakes(self, letter: Letter) -> [Mistake] { letter.mistakes + @allowed.mistakes }
spec fn Survey.breaches(self) -> [Breach] { @lengths + @wordings.map(wording => wording.breach) }

spec fn Survey.must_report(self, chosen: Selection, breach: Breach) -> Bool {
  chosen.includes(breach.rule) and not @excuses(breach)
}

spec fn Survey.excuses(self, breach: Breach) -> Bool {
  any exception in @allowed.items { exceptions.applies(exception, breach) }
}

spec fn Survey.needs(self, exception: Exception) -> Bool {
  any breach in @breaches() { exceptions.applies(exception, breach) }
}

spec fn Finding.tells_of(self, breach: Breach) -> Bool {
  @at == breach.span.start and @label == breach.rule and @message == breach.message
}

spec fn Finding.calls_unused(self, exception: Exception) -> Bool {
  @at == exception.at and @label == "unused exception"
}

spec fn Finding.complains_of(self, mistake: Mistake) -> Bool {
  @at == mistake.at and @message == mistake.message
}

fn of_breach(breach: Breach, remedy: Remedy) -> Finding {
  Finding { at: breach.span.start, label: breach.rule, message: breach.message, remedy }
}

fn of_mistake(label: Str, mistake: Mistake) -> Finding {
  Finding { at: mistake.at, label, message: mistake.message }
}

fn of_unused(exception: Exception) -> Finding {
  message = "no finding of {exception.rule} lies inside this passage"
  Finding { at: exception.at, label: "unused exception", message }
}
