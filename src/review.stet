// Checks one letter against a style.
import ./breaches { Breach }
import ./edits { Fix }
import ./exceptions { Exception }
import ./joins { Joins }
import ./markup/markup { Letter, Mistake }
import ./permission
import ./phrases
import ./planning
import ./prose
import ./quotations
import ./remedies { Remedy }
import ./rewrite
import ./selection { Selection }
import ./sentences
import ./style { Style }
import ./surveys { Survey }

// The label is a rule's name, or else has a space in it, which no rule's name can.
pub data Finding { at: Size, label: Text, message: Text, remedy: Remedy = :advice }

pub type Checker { pub readonly house: Style, pub readonly chosen: Selection, index: phrases.Index }

pub fn Checker.new(take house: Style, take chosen: Selection = :all) -> Checker {
  index = phrases.Index(house.wordings)
  Checker { house, chosen, index }
}

pub fn Checker.survey(self, letter: Letter) -> Survey {
  claim every wording in result.wordings {
    if wording.is_safe {
      any rule in @house.wordings { rule.is_safe and rule.name == wording.breach.rule }
    }
  }

  claim every wording in result.wordings {
    wording.spans_its(result.glyphs) and any rule in @house.wordings { wording.follows(rule) }
  }

  claim every wording in result.wordings { wording.asks_for_change(result.glyphs) }
  claim result.matches == @index.find(result.glyphs).map(one => one.glyphs)
  claim every j in 0..result.wordings.size {
    every i in 0..j { result.wordings[i].rank < result.wordings[j].rank }
  }

  claim every exception in result.allowed.items { exceptions.is_marked(letter, exception) }

  glyphs = prose.glyphs_of(letter)
  split = sentences.split(glyphs)
  found = @index.find(glyphs)
  wordings = breaches.of_wording(@house.wordings, found, glyphs, split.is_start)
  lengths = @house.limits.flat_map(rule => breaches.of_limit(rule, glyphs, split.sentences))
  allowed = exceptions.read(letter, @house)
  is_enclosed = quotations.enclosed(glyphs)
  joined = Joins(glyphs)
  Survey {
    glyphs,
    is_start: take split.is_start,
    end_marks: take split.end_marks,
    is_enclosed,
    joins: joined,
    matches: found.map(one => one.glyphs),
    wordings,
    lengths,
    allowed,
  }
}

// The findings about wording come last, in the order of the source.
pub fn Checker.review(self, letter: Letter) -> List<Finding> {
  claim is_all_in(@survey(letter), letter, @chosen, result)
  claim every finding in result { warrants(@survey(letter), letter, @chosen, finding) }
  claim every finding in result { finding.remedy is not :fixed }
  claim every finding in result {
    if finding.remedy is :fix(fix) { rewrite.stays_in_own_words(letter, fix) }
  }

  claim every finding in result {
    if finding.remedy is :fix(fix) { permits(@survey(letter), letter, finding, fix) }
  }

  claim every finding in result {
    if finding.remedy is :fix(_) {
      @chosen.includes(finding.label)
        and any rule in @house.wordings { rule.is_safe and rule.name == finding.label }
    }
  }

  survey = @survey(letter)
  of_mistakes(survey, letter)
    + of_exceptions(survey)
    + of_lengths(survey, @chosen)
    + of_wordings(survey, letter, @chosen)
}

fn of_mistakes(survey: Survey, letter: Letter) -> List<Finding> {
  claim every mistake in survey.mistakes(letter) {
    any finding in result { finding.complains_of(mistake) }
  }

  claim every finding in result {
    has_mistake_for(survey, letter, finding) and finding.remedy is :advice
  }

  letter.mistakes.map(mistake => of_mistake("broken markup", mistake))
    + survey.allowed.mistakes.map(mistake => of_mistake("broken exception", mistake))
}

fn of_exceptions(survey: Survey) -> List<Finding> {
  claim every exception in survey.allowed.items {
    survey.needs(exception) or any finding in result { finding.calls_unused(exception) }
  }

  claim every finding in result {
    has_unused_for(survey, finding) and finding.remedy is :advice
  }

  survey.allowed.unused(survey.lengths + survey.wordings.map(wording => wording.breach))
    .map(of_unused)
}

fn of_lengths(survey: Survey, chosen: Selection) -> List<Finding> {
  claim every breach in survey.lengths {
    not survey.must_report(chosen, breach) or any finding in result { finding.tells_of(breach) }
  }

  claim every finding in result {
    has_breach_for(survey, chosen, finding) and finding.remedy is :advice
  }

  survey.lengths
    .filter(breach => survey.reports(chosen, breach))
    .map(breach => of_breach(breach, :advice))
}

fn of_wordings(survey: Survey, letter: Letter, chosen: Selection) -> List<Finding> {
  claim every wording in survey.wordings {
    not survey.must_report(chosen, wording.breach)
      or any finding in result { finding.tells_of(wording.breach) }
  }

  claim every finding in result {
    has_breach_for(survey, chosen, finding) and finding.remedy is not :fixed
  }

  claim every finding in result {
    if finding.remedy is :fix(fix) {
      permits(survey, letter, finding, fix)
        and rewrite.stays_in_own_words(letter, fix)
        and any wording in survey.wordings { wording.is_safe and finding.tells_of(wording.breach) }
    }
  }

  var findings = List<Finding>()
  for index, remedy in planning.plan(letter, survey, chosen) {
    breach = survey.wordings[index].breach
    if survey.reports(chosen, breach) { findings.push(of_breach(breach, remedy)) }
  }

  findings
}

// Every breach of a chosen rule that no exception applies to is among the findings. So is every
// unused exception and every mistake, whichever rules are chosen.
pub spec fn is_all_in(
  survey: Survey,
  letter: Letter,
  chosen: Selection,
  findings: [Finding],
) -> Bool {
  (every breach in survey.breaches() {
    not survey.must_report(chosen, breach) or any finding in findings { finding.tells_of(breach) }
  })
    and (every exception in survey.allowed.items {
      survey.needs(exception) or any finding in findings { finding.calls_unused(exception) }
    })
    and (every mistake in survey.mistakes(letter) {
      any finding in findings { finding.complains_of(mistake) }
    })
}

// The finding is one of those. So nothing that's excused or left out is reported, nor an exception
// that's used, even by a rule that's left out.
spec fn warrants(survey: Survey, letter: Letter, chosen: Selection, finding: Finding) -> Bool {
  has_breach_for(survey, chosen, finding)
    or has_unused_for(survey, finding)
    or has_mistake_for(survey, letter, finding)
}

// The fix replaces or removes the phrase that this finding is about, and keeps every rule for a
// fix.
pub spec fn permits(survey: Survey, letter: Letter, finding: Finding, fix: Fix) -> Bool {
  any wording in survey.wordings {
    finding.tells_of(wording.breach)
      and permission.is_permitted(letter, survey, wording, fix)
      and permission.keeps_end_marks(survey, wording)
  }
}

spec fn has_breach_for(survey: Survey, chosen: Selection, finding: Finding) -> Bool {
  any breach in survey.breaches() {
    finding.tells_of(breach) and survey.must_report(chosen, breach)
  }
}

spec fn has_unused_for(survey: Survey, finding: Finding) -> Bool {
  any exception in survey.allowed.items {
    finding.calls_unused(exception) and not survey.needs(exception)
  }
}

spec fn has_mistake_for(survey: Survey, letter: Letter, finding: Finding) -> Bool {
  any mistake in survey.mistakes(letter) { finding.complains_of(mistake) }
}

spec fn Finding.tells_of(self, breach: Breach) -> Bool {
  @at == breach.span.start and @label == breach.rule and @message == breach.message
}

spec fn Finding.calls_unused(self, exception: Exception) -> Bool {
  @at == exception.at and @label == "unused exception"
}

spec fn Finding.complains_of(self, mistake: Mistake) -> Bool {
  @at == mistake.at and @message == mistake.message
}

fn of_breach(breach: Breach, remedy: Remedy) -> Finding {
  Finding { at: breach.span.start, label: breach.rule, message: breach.message, remedy }
}

fn of_mistake(label: Str, mistake: Mistake) -> Finding {
  Finding { at: mistake.at, label, message: mistake.message }
}

fn of_unused(exception: Exception) -> Finding {
  message = "no finding of {exception.rule} lies inside this passage"
  Finding { at: exception.at, label: "unused exception", message }
}
