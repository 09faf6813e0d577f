// Helpers for tests that try a letter against a style, without the command around it.
import ./fixing
import ./markup/markup
import ./review { Checker }
import ./selection
import ./style

// A style file's text. Each method's `only` names rules as --only does.
pub data House { rules: Text }

pub fn House.checker(self, only: [Text] = []) -> Checker {
  parsed = style.parse(@rules)
  Checker(parsed, selection.of(parsed, only))
}

pub fn House.fixed(self, source: Str, only: [Text] = []) -> Text {
  fixing.fix(@checker(only), markup.read(source)).text
}

// Returns each finding's label, with "fix" or the name of its obstacle if its rule is safe.
pub fn House.verdicts(self, source: Str, only: [Text] = []) -> List<Text> {
  @checker(only).review(markup.read(source)).map(finding => match finding.remedy {
    :advice => finding.label
    :fix(_) => "{finding.label} fix"
    :blocked(obstacle) => "{finding.label} {obstacle.name}"
    :fixed => panic("a review fixes nothing")
  })
}
