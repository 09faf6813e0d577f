// Applies a letter's safe replacements and removals, in one pass.
import ./balance
import ./edits { Edit }
import ./markup/markup { Letter }
import ./review { Checker, Finding }
import ./rewrite

// The findings are those that were fixed and those that remain, with their positions in `text`.
pub data Fixed { text: Text, changes: List<Edit>, findings: List<Finding> }

// Fixes that were sound in their own blocks changed the markup of the letter as a whole.
pub data Unbalanced {}

pub fn fix(checker: Checker, letter: Letter) -> Fixed {
  // The letter changes only by fixes that keep every rule, and each that a review offers is made.
  claim if succeeds { edits.is_applied(letter.source, result.changes, result.text) }
  claim if succeeds {
    every change in result.changes {
      any finding in checker.review(letter) {
        finding.remedy is :fix(offer)
          and offer.changes().has(change)
          and checker.chosen.includes(finding.label)
          and review.permits(checker.survey(letter), letter, finding, offer)
      }
    }
  }

  claim if succeeds {
    every finding in checker.review(letter) {
      if finding.remedy is :fix(offer) {
        every change in offer.changes() { result.changes.has(change) }
      }
    }
  }

  claim if succeeds { keeps_protected(letter, result) }
  claim if succeeds {
    balance.has_same_markup(letter, result.changes, markup.read(result.text))
  }

  // All that's left in the new text is reported, and one finding is called fixed for each fix.
  claim if succeeds {
    every finding in checker.review(markup.read(result.text)) { result.findings.has(finding) }
  }

  claim if succeeds {
    result.findings.count(finding => finding.remedy is :fixed)
      == checker.review(letter).count(finding => finding.remedy is :fix(_))
  }

  findings = checker.review(letter)
  changes = changes_of(findings)
  text = edits.apply(letter.source, changes).into_text() else panic("edits keep characters whole")
  edited = markup.read(text)
  if not balance.has_same_markup(letter, changes, edited) { fail Unbalanced {} }
  remaining = checker.review(edited)
  prove remaining.count(finding => finding.remedy is :fixed) == 0
  Fixed { text, changes, findings: as_fixed(findings) + remaining }
}

// No edit is inside a protected piece, and each of the piece's bytes is in the fixed text.
pub spec fn keeps_protected(letter: Letter, fixed: Fixed) -> Bool {
  every change in fixed.changes { rewrite.spares_protected(letter, change) }
    and every piece in letter.pieces.items {
      if rewrite.is_protected(piece) {
        every at in piece.span.start..min(piece.span.end, letter.source.size) {
          edits.is_kept(letter.source, at, fixed.changes, fixed.text)
        }
      }
    }
}

fn changes_of(findings: [Finding]) -> List<Edit> {
  edits.changes_of(findings.filter_map(finding => finding.remedy.offer()))
}

fn as_fixed(findings: [Finding]) -> List<Finding> {
  claim result.size == findings.count(finding => finding.remedy is :fix(_))
  claim every finding in result { finding.remedy is :fixed }

  var fixed = List<Finding>(), growth = 0
  for finding in findings {
    offer = finding.remedy.offer() else continue
    start = offer.phrase.span.start + growth + (offer.article?.growth() else 0)
    at = if offer.is_removal { start + offer.phrase.text.size } else { start }
    fixed.push(Finding { ..finding, at, remedy: :fixed })
    growth += offer.changes().sum(change => change.growth())
  }

  fixed
}
