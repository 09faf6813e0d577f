// Finds how far quotation marks and square brackets reach. What's in them may be law or a field,
// though it isn't marked up as one, so it's checked but never rewritten.
import ./enclosures { Enclosure }
import ./marks { Mark, Sides }
import ./markup/braces { Flow }
import ./prose { Glyph }
import ./span { Span }

// Says of each glyph whether it's within quotation marks or square brackets, in any branch of the
// template.
pub fn enclosed(glyphs: [Glyph]) -> List<Bool> {
  sides = Sides(glyphs)
  var is_enclosed = List.filled(glyphs.size, false)
  for enclosure in Enclosure.all {
    for span in spans_in(enclosure, glyphs, sides) {
      for index in span.start..span.end { is_enclosed[index] = true }
    }
  }

  is_enclosed
}

// A quotation may take several paragraphs, and one that's never closed takes the rest of the
// letter.
fn spans_in(enclosure: Enclosure, glyphs: [Glyph], sides: Sides) -> List<Span> {
  var tracker = Tracker {}
  for index, glyph in glyphs {
    match glyph.face {
      :boundary => tracker.nesting.has_closer_in_paragraph = false
      :logic(flow) => tracker.follow(flow, index)
      :char(c) if enclosures.mark_of(c) is some((kind, shape)) and kind == enclosure =>
        tracker.pass(sides.marks_at(glyphs, index, enclosure, shape))
      else => {}
    }

    if tracker.nesting.most > 0 { tracker.enclose(index, index + 1) }
  }

  while not tracker.forks.is_empty() { tracker.follow(:closes, glyphs.size) }
  tracker.spans
}

// Follows the template's branches, as neighbors.stet does. That carries only a yes or a no, about
// the nearest glyph that settles it. How far a quotation reaches takes a depth, and a later mark
// can change the answer for earlier glyphs, so this has its own walk.
type Tracker { spans: List<Span> = [], nesting: Nesting = Nesting {}, forks: List<Fork> = [] }

// A condition whose end hasn't been reached.
type Fork {
  before: Nesting,
  after_branches: Nesting? = none,
  may_be_skipped: Bool = true,
  // The end of a branch that left its own quotation open. That may run on to the condition's end,
  // since an {% else %} can belong to logic that isn't known, or that's in a block quote.
  left_open_at: Size? = none,
}

fn Tracker.follow(edit self, flow: Flow, at: Size) {
  match flow {
    :plain => {}
    :opens => @forks.push(Fork { before: @nesting })
    :alternative | :otherwise => {
      edit fork = @forks.last() else return
      if @nesting.most > fork.before.most { fork.left_open_at = fork.left_open_at else at }

      if flow is :otherwise { fork.may_be_skipped = false }
      fork.after_branches = @nesting.merged(fork.after_branches)
      @nesting = fork.before
    }
    :closes => {
      fork = @forks.pop() else return
      @enclose(fork.left_open_at, at)
      @nesting = @nesting.merged(fork.after_branches)
      if fork.may_be_skipped { @nesting = @nesting.merged(fork.before) }
    }
  }
}

// Takes each way that one mark may be printed.
fn Tracker.pass(edit self, marks: [Mark]) {
  var after: Nesting? = none
  for before in @nesting.cases() {
    for mark in marks {
      var nesting = copy before
      @enclose(nesting.pass(mark), mark.at)
      after = nesting.merged(after)
    }
  }

  @nesting = after else panic("a mark is printed in some way")
}

fn Tracker.enclose(edit self, from: Size?, end: Size) {
  var start = from else return
  while @spans.last() is some(last) and last.end >= start {
    start = min(start, last.start)
    _ = @spans.pop()
  }

  @spans.push(Span { start, end })
}

// What the marks so far have left open, over all the branches that lead to a place.
type Nesting {
  least: Size = 0,
  most: Size = 0,
  // Where a quotation may only have seemed to end: at the apostrophe of ‘the parents’ claim’, or
  // after an inner quotation that starts a paragraph. A later mark can show that it went on.
  doubt: Size? = none,
  last_closer: Size? = none,
  has_closer_in_paragraph: Bool = false,
}

fn Nesting.merged(self, other: Nesting?) -> Nesting {
  second = other else return self
  Nesting {
    least: min(@least, second.least),
    most: max(@most, second.most),
    doubt: earlier(@doubt, second.doubt),
    last_closer: earlier(@last_closer, second.last_closer),
    has_closer_in_paragraph: @has_closer_in_paragraph or second.has_closer_in_paragraph,
  }
}

fn earlier(one: Size?, other: Size?) -> Size? {
  if one is some(a) and other is some(b) { min(a, b) } else { one else other }
}

// Parts the branches that have a quotation open from those that don't.
fn Nesting.cases(self) -> List<Nesting> {
  if @least > 0 or @most == 0 { return [self] }
  [Nesting { ..self, most: 0 }, Nesting { ..self, least: 1 }]
}

// Takes one case. Returns an earlier place, if the mark shows that a quotation may have gone on
// from there.
fn Nesting.pass(edit self, mark: Mark) -> Size? {
  if mark.opens(is_open: @most > 0) { return @open(mark) }
  if mark.is_apostrophe() { return none }
  if @most == 0 { return @close_nothing(mark) }
  @least -= 1
  @most -= 1
  if mark.may_be_possessive() { @doubt = @doubt else mark.at }
  @note_closer(mark)
  none
}

fn Nesting.open(edit self, mark: Mark) -> Size? {
  // Writers often open each paragraph of a quotation, and close only the last.
  if mark.before is :edge and @most > 0 {
    @doubt = @doubt else mark.at
    return none
  }

  @least += 1
  @most += 1
  if mark.before is :edge { @doubt } else { none }
}

fn Nesting.close_nothing(edit self, mark: Mark) -> Size? {
  reaches_closer = @has_closer_in_paragraph or mark.surely_ends_quotation()
  start = earlier(@doubt, if reaches_closer { @last_closer } else { none })
  if not mark.may_be_possessive() { @doubt = none }
  if mark.may_open() { @doubt = @doubt else mark.at }
  if start is not none or mark.may_open() { @note_closer(mark) }
  start
}

fn Nesting.note_closer(edit self, mark: Mark) {
  @last_closer = mark.at
  @has_closer_in_paragraph = true
}
