// What's printed beside a place in a template depends on which branches of its logic are taken.
// This looks down all of them, and takes it that any condition may be true or false. It answers
// yes or no, in either direction. quotations.stet needs more than that, and has its own walk.
import ./prose { Face, Glyph }

// Asks `judge` about the glyphs from a place onward, with their indexes, until it gives an answer.
// Says of each place, up to the one after the last glyph, whether that answer is true in some
// filled-in letter.
pub fn may_follow(glyphs: [Glyph], judge: fn(Face, Int) -> Bool?) -> List<Bool> {
  var scan = Scan { answer: judge(:boundary, glyphs.size) == true }
  var answers = List.filled(glyphs.size + 1, scan.answer)
  for index, glyph in reverse glyphs {
    match glyph.face {
      :logic(:closes) => scan.enter_condition()
      :logic(:opens) => scan.leave_condition()
      else => scan.pass(glyph.face, face => judge(face, index))
    }

    answers[index] = scan.answer
  }

  answers
}

// Does the same for the glyphs before each place, nearest first.
pub fn may_precede(glyphs: [Glyph], judge: fn(Face, Int) -> Bool?) -> List<Bool> {
  var scan = Scan { answer: judge(:boundary, -1) == true }
  var answers = List.filled(glyphs.size + 1, scan.answer)
  for index, glyph in glyphs {
    match glyph.face {
      :logic(:opens) => scan.enter_condition()
      :logic(:closes) => scan.leave_condition()
      else => scan.pass(glyph.face, face => judge(face, index))
    }

    answers[index + 1] = scan.answer
  }

  answers
}

// It moves against the way that's being looked, so its answer is about what it has passed.
type Scan { answer: Bool, conditions: List<Condition> = [] }

type Condition { beyond: Bool, in_other_branch: Bool = false, may_be_skipped: Bool = true }

fn Scan.enter_condition(edit self) { @conditions.push(Condition { beyond: @answer }) }

// A tag may have no partner here, as when that's inside a block quote.
fn Scan.leave_condition(edit self) {
  condition = @conditions.pop() else return
  @answer = @answer or condition.in_other_branch or (condition.may_be_skipped and condition.beyond)
}

fn Scan.pass(edit self, face: Face, judge: fn(Face) -> Bool?) {
  if face is not :logic(_) {
    @answer = judge(face) else @answer
  } else if face is :logic(:alternative | :otherwise)
      and edit @conditions.last() is some(condition) {
    condition.in_other_branch = condition.in_other_branch or @answer
    if face is :logic(:otherwise) { condition.may_be_skipped = false }
    @answer = condition.beyond
  }
}
