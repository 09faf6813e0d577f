// What's inside a paragraph or a heading.
part of markup

const may_start_markup = ascii_set("\r\n\\&*_~<|`[]\{}")
const escapable = ascii_set_where(c => c is '!'..='/' | ':'..='@' | '['..='`' | '{'..='~')

fn Reader.read_inline(edit self, block_end: Size) {
  var end = block_end
  @is_in_table_row = false
  while @at() < end {
    @read_piece(end)

    // A comment or an element can hold blank lines, and the paragraph goes on after it.
    if @at() > end { end = @paragraph_end() }
  }
}

fn Reader.read_piece(edit self, end: Size) {
  at = @at()
  match @source[at] {
    ' ' | '\t' | '\r' | '\n' => @read_space(end)
    '\\' => @read_backslash(end)
    '&' => @read_entity()
    '*' | '_' | '~' => @read_emphasis()
    '<' => @read_angle_bracket(end)
    '>' if not @is_in_table_row and @may_start_quote() => @read_block_quote()
    '`' => @read_code_span(end)
    '[' => @read_open_bracket()
    ']' => @read_close_bracket(end)
    '{' => @read_placeholder(end)
    '}' => {
      if not @is_open_in_quote(`{`, `}`) { @complain("this brace closes no placeholder") }
      @add(:stray, at + 1)
    }
    '|' => @read_bar(end)
    else => @read_text(end)
  }
}

fn Reader.read_text(edit self, end: Size) {
  bars_end_cells = @bars_end_cells()
  if address_size(@source, @at(), bars_end_cells) is some(size) {
    return @add(:address, @at() + size)
  }

  var stop = @at() + 1
  while stop < end and not may_start_markup.has(@source[stop]) {
    if address_size(@source, stop, bars_end_cells) is not none { return @add(:text, stop) }
    stop += 1
  }

  // Spaces at the end of a line belong to its break.
  while blanks.has(@source[stop - 1]) { stop -= 1 }
  @add(:text, stop)
}

fn Reader.read_space(edit self, end: Size) {
  after = @source.skip(@at(), blanks)
  if after >= end or not newlines.has(@source[after]) { return @add(:text, after) }
  @read_line_break(if after - @at() >= 2 { :hard_break } else { :soft_break })
}

// Reads the rest of the line, and the next line's indentation.
fn Reader.read_line_break(edit self, kind: Kind) {
  end = @source.skip(lines.next_line(@source, @at()), blanks)
  @add(if @is_in_table_row { :boundary } else { kind }, end)
  @is_in_table_row = false
}

fn Reader.read_backslash(edit self, end: Size) {
  next = @at() + 1
  if next < end and newlines.has(@source[next]) { return @read_line_break(:hard_break) }
  if next < end and escapable.has(@source[next]) { return @add(:escape, next + 1) }
  @add(:stray, next)
}

fn Reader.read_entity(edit self) {
  next = @at() + 1
  if html.parse_reference(@source[next..], false) is some((text, size))
      and @source[next + size - 1] == ';' {
    // A few entities stand for two characters, and a fix couldn't replace just one of them.
    return @add(if text.char_count() == 1 { :escape } else { :code }, next + size)
  }

  @add(:text, next)
}

fn Reader.read_code_span(edit self, end: Size) {
  opened = lines.run_end(@source, @at())
  var at = opened
  while @source[at..end].find('`') is some(offset) {
    start = at + offset
    at = lines.run_end(@source, start)
    if at - start == opened - @at() { return @add(:code, at) }
  }

  @add(:stray, opened)
}

fn Reader.read_placeholder(edit self, end: Size) {
  if braces.braced_from(@rest(), paragraph: @source[@at()..end]) is some(text) {
    kind: Kind = if braces.flow_of(text) is some(flow) { :logic(flow) } else { :placeholder }
    return @add(kind, @at() + text.size)
  }

  @read_unclosed_placeholder(end)
}

fn Reader.read_unclosed_placeholder(edit self, end: Size) {
  @complain("this placeholder is never closed")
  @add(:placeholder, end)
}

// Measures a placeholder or logic that's inside a tag or a link's address. A template's expressions
// have their own strings, brackets and comparisons.
fn Reader.expression_size(edit self, start: Size, end: Size) -> Size? {
  if @source[start] != '{' { return @angled_size(start, end) }
  text = @source[start..end]
  if opens_expression(text) { braces.braced(text)?.size } else { none }
}

fn opens_expression(text: [u8]) -> Bool { text is ['{', '{' | '%', ..] | ['<', '%', ..] }

// Measures the <% … %> or << … >> at `start`, if it closes by `end`.
fn Reader.angled_size(edit self, start: Size, end: Size) -> Size? {
  @angles.size_at(@source[..end], start)
}
