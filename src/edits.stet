// Applies edits to a source, and keeps the rest of it byte for byte.
import ./span { Span }

pub data Edit { span: Span, text: Text }

pub fn Edit.growth(self) -> Int { @text.size - @span.size() }

// All that's changed for one finding.
pub data Fix {
  article: Edit? = none,  // before a replaced phrase
  phrase: Edit,
  capital: Edit? = none,  // after a removed one
  is_removal: Bool = false,
}

// In the order of the source.
pub fn Fix.changes(self) -> List<Edit> {
  var changes = List<Edit>()
  if @article is some(article) { changes.push(article) }
  changes.push(@phrase)
  if @capital is some(capital) { changes.push(capital) }
  changes
}

pub fn changes_of(fixes: [Fix]) -> List<Edit> { fixes.flat_map(fix => fix.changes()) }

// Where the edits move a position that none of them covers.
pub spec fn moved(edits: [Edit], at: Int) -> Int {
  at + edits.sum(change => if change.span.end <= at { change.growth() } else { 0 })
}

pub spec fn is_kept(source: [u8], at: Int, edits: [Edit], edited: [u8]) -> Bool {
  edited.get(moved(edits, at)) == source.get(at)
}

// The edited text has each edit's text in its place, every other byte of the source, and no more.
pub spec fn is_applied(source: [u8], edits: [Edit], edited: [u8]) -> Bool {
  edited.size == source.size + edits.sum(change => change.growth())
    and (every index, change in edits {
      appears_at(edited, change.text.bytes, new_start(edits, index))
    })
    and every at in 0..source.size {
      is_kept(source, at, edits, edited)
        or any change in edits { change.span.start <= at < change.span.end }
    }
}

pub spec fn new_start(edits: [Edit], index: Int) -> Int {
  change = edits.get(index) else return 0
  change.span.start + edits[..index].sum(earlier => earlier.growth())
}

pub fn apply(source: [u8], edits: [Edit]) -> List<u8> {
  require every change in edits { change.span.end <= source.size }
  require every i in 1..edits.size { edits[i - 1].span.end <= edits[i].span.start }
  claim is_applied(source, edits, result)

  var edited = List<u8>(), done: Size = 0
  for index, change in edits {
    invariant done == if index == 0 { 0 } else { edits[index - 1].span.end }
    invariant every earlier in edits[..index] { earlier.span.end <= done }
    invariant edited.size == done + edits[..index].sum(earlier => earlier.growth())
    invariant every i in 0..index { appears_at(edited, edits[i].text.bytes, new_start(edits, i)) }
    invariant every at in done..source.size { moved(edits[..index], at) == at + edited.size - done }
    invariant every at in 0..done {
      is_kept(source, at, edits[..index], edited)
        or any earlier in edits[..index] { earlier.span.start <= at < earlier.span.end }
    }

    edited.extend(source[done..change.span.start])
    edited.extend(change.text)
    done = change.span.end
  }

  edited.extend(source[done..])
  edited
}

// Returns where each edit's text is once they've all been applied.
pub fn placed(edits: [Edit]) -> List<Span> {
  claim result.size == edits.size
  claim every index, span in result {
    span.start == new_start(edits, index) and span.size() == edits[index].text.size
  }

  var spans = List<Span>(), growth = 0
  for change in edits {
    start = change.span.start + growth
    spans.push(Span { start, end: start + change.text.size })
    growth += change.growth()
  }

  spans
}

test "edits may grow, shrink and meet" {
  edits = [
    Edit { span: Span { start: 0, end: 1 }, text: "xyz" },
    Edit { span: Span { start: 2, end: 4 }, text: "-" },
    Edit { span: Span { start: 4, end: 5 }, text: "+" },
  ]
  expect apply("abcdef", edits) == "xyzb-+f".bytes
  expect placed(edits).map(span => "xyzb-+f"[span.start..span.end]) == ["xyz", "-", "+"]
  expect apply("abcdef", []) == "abcdef".bytes
}
