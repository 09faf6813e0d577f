// Checks one letter against a style.
import ./breaches { Breach }
import ./exceptions { Exception }
import ./markup/markup { Letter, Mistake }
import ./phrases
import ./prose
import ./remedies { Remedy }
import ./rewrite
import ./sentences
import ./style { Style }

// The label is a rule's name, or else has a space in it, which no rule's name can.
pub data Finding { at: Size, label: Text, message: Text, remedy: Remedy = :advice }

pub type Checker { pub readonly house: Style, index: phrases.Index }

pub fn Checker.new(take house: Style) -> Checker {
  index = phrases.Index(house.wordings)
  Checker { house, index }
}

// The findings about wording come last, in the order of the source.
pub fn Checker.review(self, letter: Letter) -> List<Finding> {
  claim every finding in result {
    if finding.remedy is :fix(change) { rewrite.spares_protected(letter, change) }
  }

  claim every finding in result {
    if finding.remedy is :fix(_) {
      any rule in @house.wordings { rule.is_safe and rule.name == finding.label }
    }
  }

  glyphs = prose.glyphs_of(letter)
  split = sentences.split(glyphs)
  wordings = breaches.of_wording(@house.wordings, @index.find(glyphs), glyphs, split.sentences)
  lengths = @house.limits.flat_map(rule => breaches.of_limit(rule, glyphs, split.sentences))
  allowed = exceptions.read(letter, @house)
  found = lengths + wordings.map(wording => wording.breach)

  var findings = letter.mistakes.map(mistake => of_mistake("broken markup", mistake))
    + allowed.mistakes.map(mistake => of_mistake("broken exception", mistake))
    + allowed.unused(found).map(of_unused)
  for breach in lengths {
    if not allowed.excuse(breach) { findings.push(of_breach(breach, :advice)) }
  }

  for index, remedy in remedies.plan(letter, glyphs, split.end_marks, wordings, allowed) {
    breach = wordings[index].breach
    if not allowed.excuse(breach) { findings.push(of_breach(breach, remedy)) }
  }

  findings
}

fn of_breach(breach: Breach, remedy: Remedy) -> Finding {
  Finding { at: breach.span.start, label: breach.rule, message: breach.message, remedy }
}

fn of_mistake(label: Str, mistake: Mistake) -> Finding {
  Finding { at: mistake.at, label, message: mistake.message }
}

fn of_unused(exception: Exception) -> Finding {
  message = "no finding of {exception.rule} lies inside this passage"
  Finding { at: exception.at, label: "unused exception", message }
}
