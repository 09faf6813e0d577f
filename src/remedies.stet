// What can be done about a finding, and why a safe fix may be left to the writer.
import ./edits { Fix }

pub type Remedy =
  | advice  // the style has no safe fix, or the rule isn't chosen
  | fix(Fix)
  | blocked(Obstacle)
  | fixed

// Where several of these apply, the finding gives the one that's highest in this table.
pub table Obstacle | reason: Str {
  excused          | "an exception covers it"
  broken_letter    | "the letter has broken markup or a broken exception"
  overlapped       | "it overlaps a match that's at least as long"
  may_be_law       | "it may be part of the quotation above"
  enclosed         | "it's in quotation marks or brackets"
  joined           | "it's joined to something else"
  sentence_end     | "its punctuation may end the sentence"
  article          | `check the "a" or "an" before it`
  article_after    | `check the "a" or "an" after it`
  fragment         | "what's left may not read as a sentence"
  markup           | "replacing it would disturb the markup"
}

pub fn Remedy.offer(self) -> Fix? {
  if self is :fix(fix) { fix } else { none }
}

// Takes away a fix, or a reason that this one outranks.
pub fn Remedy.block(edit self, obstacle: Obstacle) {
  if self is :fix(_) or (self is :blocked(other) and Int(obstacle) < Int(other)) {
    self = :blocked(obstacle)
  }
}
