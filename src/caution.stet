// Finds prose that may be law, a placeholder or an address, though it isn't marked up as one. Such
// prose is checked, but never rewritten.
import ./marks { Enclosure, Mark, Sides }
import ./markup/braces { Flow }
import ./neighbors
import ./prose { Face, Glyph, face_at }
import ./span { Span }
import ./spelling

// Says of each glyph whether it's within quotation marks or square brackets, in any branch of the
// template.
pub fn enclosed(glyphs: [Glyph]) -> List<Bool> {
  sides = Sides(glyphs)
  var is_enclosed = List.filled(glyphs.size, false)
  for enclosure in Enclosure.all {
    for span in spans_in(enclosure, glyphs, sides) {
      for index in span.start..span.end { is_enclosed[index] = true }
    }
  }

  is_enclosed
}

// A quotation may take several paragraphs, and one that's never closed takes the rest of the
// letter.
fn spans_in(enclosure: Enclosure, glyphs: [Glyph], sides: Sides) -> List<Span> {
  var scan = Scan {}
  for index, glyph in glyphs {
    match glyph.face {
      :boundary => scan.nesting.has_closer_in_paragraph = false
      :logic(flow) => scan.follow(flow, index)
      :char(c) if enclosure.has_mark(c) => scan.pass(sides.marks_at(glyphs, index, enclosure, c))
      else => {}
    }

    if scan.nesting.most > 0 { scan.enclose(index, index + 1) }
  }

  while not scan.conditions.is_empty() { scan.follow(:closes, glyphs.size) }
  scan.spans
}

type Scan {
  spans: List<Span> = [],
  nesting: Nesting = Nesting {},
  conditions: List<Condition> = [],
}

type Condition {
  before: Nesting,
  after_branches: Nesting? = none,
  may_be_skipped: Bool = true,
  // The end of a branch that left its own quotation open. That may run on to the condition's end,
  // since an {% else %} can belong to logic that isn't known, or that's in a block quote.
  left_open_at: Size? = none,
}

fn Scan.follow(edit self, flow: Flow, at: Size) {
  match flow {
    :plain => {}
    :opens => @conditions.push(Condition { before: @nesting })
    :alternative | :otherwise => {
      edit condition = @conditions.last() else return
      if @nesting.most > condition.before.most {
        condition.left_open_at = condition.left_open_at else at
      }

      if flow is :otherwise { condition.may_be_skipped = false }
      condition.after_branches = @nesting.merged(condition.after_branches)
      @nesting = condition.before
    }
    :closes => {
      condition = @conditions.pop() else return
      @enclose(condition.left_open_at, at)
      @nesting = @nesting.merged(condition.after_branches)
      if condition.may_be_skipped { @nesting = @nesting.merged(condition.before) }
    }
  }
}

// Takes each way that one mark may be printed.
fn Scan.pass(edit self, marks: [Mark]) {
  var after: Nesting? = none
  for before in @nesting.cases() {
    for mark in marks {
      var nesting = copy before
      @enclose(nesting.pass(mark), mark.at)
      after = nesting.merged(after)
    }
  }

  @nesting = after else panic("a mark is printed in some way")
}

fn Scan.enclose(edit self, from: Size?, end: Size) {
  var start = from else return
  while @spans.last() is some(last) and last.end >= start {
    start = min(start, last.start)
    _ = @spans.pop()
  }

  @spans.push(Span { start, end })
}

// What the marks so far have left open, over all the branches that lead to a place.
type Nesting {
  least: Size = 0,
  most: Size = 0,
  // Where a quotation may only have seemed to end: at the apostrophe of ‘the parents’ claim’, or
  // after an inner quotation that starts a paragraph. A later mark can show that it went on.
  doubt: Size? = none,
  last_closer: Size? = none,
  has_closer_in_paragraph: Bool = false,
}

fn Nesting.merged(self, other: Nesting?) -> Nesting {
  second = other else return self
  Nesting {
    least: min(@least, second.least),
    most: max(@most, second.most),
    doubt: earlier(@doubt, second.doubt),
    last_closer: earlier(@last_closer, second.last_closer),
    has_closer_in_paragraph: @has_closer_in_paragraph or second.has_closer_in_paragraph,
  }
}

fn earlier(one: Size?, other: Size?) -> Size? {
  if one is some(a) and other is some(b) { min(a, b) } else { one else other }
}

// Parts the branches that have a quotation open from those that don't.
fn Nesting.cases(self) -> List<Nesting> {
  if @least > 0 or @most == 0 { return [self] }
  [Nesting { ..self, most: 0 }, Nesting { ..self, least: 1 }]
}

// Takes one case. Returns an earlier place, if the mark shows that a quotation may have gone on
// from there.
fn Nesting.pass(edit self, mark: Mark) -> Size? {
  if mark.opens(is_open: @most > 0) { return @open(mark) }
  if mark.is_apostrophe() { return none }
  if @most == 0 { return @close_nothing(mark) }
  @least -= 1
  @most -= 1
  if mark.may_be_possessive() { @doubt = @doubt else mark.at }
  @note_closer(mark)
  none
}

fn Nesting.open(edit self, mark: Mark) -> Size? {
  // Writers often open each paragraph of a quotation, and close only the last.
  if mark.before is :edge and @most > 0 {
    @doubt = @doubt else mark.at
    return none
  }

  @least += 1
  @most += 1
  if mark.before is :edge { @doubt } else { none }
}

fn Nesting.close_nothing(edit self, mark: Mark) -> Size? {
  reaches_closer = @has_closer_in_paragraph or mark.surely_ends_quotation()
  start = earlier(@doubt, if reaches_closer { @last_closer } else { none })
  if not mark.may_be_possessive() { @doubt = none }
  if mark.may_open() { @doubt = @doubt else mark.at }
  if start is not none or mark.may_open() { @note_closer(mark) }
  start
}

fn Nesting.note_closer(edit self, mark: Mark) {
  @last_closer = mark.at
  @has_closer_in_paragraph = true
}

// Says of each place between glyphs whether something may be printed up against it, on each side.
pub type Joins { before: List<Bool>, after: List<Bool> }

pub fn Joins.new(glyphs: [Glyph]) -> Joins {
  before = neighbors.may_precede(glyphs, (face, _) => {
    if face is :char('$' | '%' | '@' | '#' | '/') { true } else { joins_on(face) }
  })

  var after = neighbors.may_follow(glyphs, (face, _) => joins_on(face))

  // A plural's possessive has no letter after its apostrophe.
  has_apostrophe =
    neighbors.may_follow(glyphs, (face, _) => face is :char(c) and spelling.straighten(c) == '\'')
  for index, glyph in glyphs {
    if has_apostrophe[index + 1] and glyph.face is :char('s' | 'S') { after[index + 1] = true }
  }

  Joins { before, after }
}

// Says whether these glyphs are only part of something, as in re-commence, claimant's, $claimant
// or {{host}}?step=commence.
pub fn Joins.is_joined(self, glyphs: Span) -> Bool { @before[glyphs.start] or @after[glyphs.end] }

pub fn Joins.is_joined_before(self, index: Size) -> Bool { @before[index] }

// Returns none for punctuation, where it depends on what's beyond.
fn joins_on(face: Face) -> Bool? {
  if face.is_spacelike() or face is :char('—' | '–' | '…') { return false }
  if face.is_wordlike() { true } else { none }
}
