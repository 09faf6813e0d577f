// Links. Their text is prose, and their addresses, titles and labels aren't.
part of markup

const brackets = ascii_set("[]")

fn Reader.read_open_bracket(edit self) {
  @openers.brackets.push(@pieces.items.size)
  @add(:stray, @at() + 1)
}

fn Reader.read_close_bracket(edit self, end: Size) {
  opener = @openers.brackets.pop()
  after = @source[@at() + 1..end]
  size = @link_target_size(after) else return @add(:stray, @at() + 1)
  if opener is some(index) { @pieces.relabel(index, :wrapper) }
  @add(:link_target, @at() + 1 + size)
}

// Measures the (address) or the defined [label] that `text` starts with.
fn Reader.link_target_size(edit self, text: Str) -> Size? {
  if text.starts_with("(") {
    if inline_target_size(text) is some(size) { return size }
    @complain("this link's address is never closed")
    return text.size
  }

  label = try bracketed(text)
  if @link_labels.has(label_key(label)) { label.size } else { none }
}

fn inline_target_size(text: [u8]) -> Size? {
  var depth = 1, at = 1
  while at < text.size {
    match text[at] {
      '\\' => at += 1
      '(' => depth += 1
      ')' => depth -= 1
      '<' => at += try text[at..].find('>')
      '"' | '\'' if text[at - 1].is_space() => at += 1 + try text[at + 1..].find(text[at])
      else => {}
    }

    at += 1
    if depth == 0 { return at }
  }

  none
}

// Returns the [label] that `text` starts with, including its brackets.
fn bracketed(text: Str) -> Str? {
  inside = try text.strip_prefix("[")
  size = try inside.find_in(brackets)
  if size > 0 and inside[size] == ']' { text[..size + 2] } else { none }
}

fn label_key(label: Str) -> Text { unicode.fold_simple(label.words().list().join(" ")) }

// Returns the label that a line such as `[label]: address "title"` defines.
fn defined_label(line: Str) -> Str? {
  label = try bracketed(line)
  target = try line[label.size..].strip_prefix(":")
  (address, rest) = target.trim().cut_in(blanks)
  title = (rest else "").trim()
  may_have_spaces = address.starts_with("<") or address.has('{')
  if may_have_spaces or title.is_empty() or title[0] is '"' | '\'' | '(' { label } else { none }
}

fn link_labels(source: Str) -> Set<Text> {
  Set.of(source.split_in(newlines).filter_map(line => label_key(try defined_label(line.trim()))))
}

fn Reader.read_link_definition(edit self, line: Line) {
  is_address_below = @source[line.content..line.end].trim_end().ends_with("]:")
  below = lines.line_at(@source, line.next)
  @add(
    :link_target,
    if is_address_below and below.continues_paragraph() { below.end } else { line.end },
  )
}
