// Pairs the marks *, _ and ~~, by CommonMark's rules for runs of delimiters.
part of markup

// A run of one mark. Each byte is a piece, and those from `first` up to `end` are still unpaired.
type Run { shape: Shape, first: Size, end: Size }

// All that decides which runs can pair.
type Shape { mark: u8, can_open: Bool, can_close: Bool, size_mod_3: Int }

// What has been opened in this paragraph and not yet closed.
type Openers {
  brackets: List<Size> = [],  // by their pieces' indexes
  runs: List<Run> = [],
  // No run before this piece pairs with a closer of this shape. It keeps the search linear.
  searched_to: Map<Shape, Size> = Map(),
}

fn Reader.read_emphasis(edit self) {
  start = @at()
  end = lines.run_end(@source, start)
  shape = shape_of(@source, start, end)
  first = @pieces.items.size
  for at in start..end { @add(:stray, at + 1) }

  var run = Run { shape, first, end: @pieces.items.size }
  while shape.can_close and run.first < run.end {
    opener = @openers.take_partner(run) else break
    @pair(opener, edit run)
  }

  if shape.can_open and run.first < run.end { @openers.runs.push(run) }
}

// Pairs the innermost one or two marks of each run.
fn Reader.pair(edit self, take opener: Run, edit closer: Run) {
  count = min(2, min(opener.end - opener.first, closer.end - closer.first))
  emphasis: Emphasis = if count == 2 {
    :double(closer.shape.mark)
  } else {
    :single(closer.shape.mark)
  }

  for _ in 0..count {
    opener.end -= 1
    @pieces.relabel(opener.end, :opens(emphasis))
    @pieces.relabel(closer.first, :closes(emphasis))
    closer.first += 1
  }

  if opener.first < opener.end { @openers.runs.push(opener) }
}

// Removes the nearest run that `closer` can pair with, and those after it, which now can't pair.
fn Openers.take_partner(edit self, closer: Run) -> Run? {
  floor = @searched_to.get(closer.shape) else 0
  for index in reverse 0..@runs.size {
    if @runs[index].first < floor { break }
    if can_pair(@runs[index].shape, closer.shape) {
      @runs.truncate(index + 1)
      return @runs.pop()
    }
  }

  @searched_to[closer.shape] = closer.first
  none
}

fn can_pair(opener: Shape, closer: Shape) -> Bool {
  is_ambiguous = opener.can_close or closer.can_open
  opener.mark == closer.mark and not (is_ambiguous and opener.size_mod_3 + closer.size_mod_3 == 3)
}

fn shape_of(source: Str, start: Size, end: Size) -> Shape {
  mark = source[start]
  before = char_before(source, start)
  after = char_after(source, end)
  is_mark = mark != '~' or end - start == 2
  Shape {
    mark,
    can_open: is_mark and flanks(mark, inner: after, outer: before),
    can_close: is_mark and flanks(mark, inner: before, outer: after),
    size_mod_3: (end - start) % 3,
  }
}

// Says whether a mark can be at the edge of emphasis that has `inner` in it and `outer` outside.
fn flanks(mark: u8, inner: Char, outer: Char) -> Bool {
  if inner.is_space() { return false }
  if outer.is_space() or unicode.is_punctuation_or_symbol(outer) { return true }
  mark != '_' and not unicode.is_punctuation_or_symbol(inner)
}
