// Links. Their text is prose, and their addresses, titles and labels aren't.
part of markup

pub fn Letter.is_link_edge(self, piece: pieces.Piece) -> Bool {
  text = @text_of(piece.span)
  piece.kind is :link_target or (piece.kind is :wrapper and (text == "[" or tag_name(text) == "a"))
}

fn Reader.read_open_bracket(edit self) {
  @openers.brackets.push(@pieces.items.size)
  @add(:stray, @at() + 1)
}

fn Reader.read_close_bracket(edit self, end: Size) {
  opener = @openers.brackets.pop()
  size = @link_target_size(@at() + 1, end) else return @add(:stray, @at() + 1)
  if opener is some(index) { @pieces.relabel(index, :wrapper) }
  @add(:link_target, @at() + 1 + size)
}

// Measures the (address) or the defined [label] at `start`.
fn Reader.link_target_size(edit self, start: Size, end: Size) -> Size? {
  text = @source[start..end]
  if text.starts_with("(") {
    if @inline_target_size(start, end) is some(size) { return size }
    @complain("this link's address is never closed")
    return text.size
  }

  label = try lines.bracketed(text)
  if @link_labels.has(label_key(label)) { label.size } else { none }
}

fn Reader.inline_target_size(edit self, start: Size, end: Size) -> Size? {
  var depth = 1, at = start + 1, awaited: u8? = none
  while at < end {
    if @expression_size(at, end) is some(size) {
      at += size
      continue
    }

    byte = @source[at]
    match byte {
      _ if awaited is not none => if awaited == byte { awaited = none }
      '\\' => at += 1
      '(' => depth += 1
      ')' => depth -= 1
      '<' => awaited = '>'
      '"' | '\'' if @source[at - 1].is_space() => awaited = byte
      else => {}
    }

    at += 1
    if depth == 0 { return at - start }
  }

  none
}

fn label_key(label: Str) -> Text { unicode.fold_simple(label.words().list().join(" ")) }

fn link_labels(source: Str) -> Set<Text> {
  Set.of(
    source.split_in(newlines).filter_map(line => label_key(try lines.defined_label(line.trim())))
  )
}

// The address and the title may each be on a line of their own.
fn Reader.read_link_definition(edit self, first: Line) {
  var last = first, below = lines.line_at(@source, first.next)
  if @source[first.content..first.end].trim_end().ends_with("]:")
      and below.continues_paragraph()
      and lines.is_link_target(@source[below.content..below.end]) {
    last = below
    below = lines.line_at(@source, last.next)
  }

  if below.continues_paragraph() and lines.is_link_title(@source[below.content..below.end]) {
    last = below
  }

  @add(:link_target, last.end)
}
