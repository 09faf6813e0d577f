// What's inside a paragraph or a heading.
part of markup

const may_start_markup = ascii_set("\r\n\\&*_~<|")
const escapable = ascii_set_where(c => c is '!'..='/' | ':'..='@' | '['..='`' | '{'..='~')

fn Reader.read_inline(edit self, block_end: Size) {
  var end = block_end
  @is_in_table_row = false
  while @at() < end {
    @read_piece(end)

    // A comment or an element can hold blank lines, and the paragraph goes on after it.
    if @at() > end { end = lines.paragraph_end(@source, @at()) }
  }
}

fn Reader.read_piece(edit self, end: Size) {
  at = @at()
  match @source[at] {
    ' ' | '\t' | '\r' | '\n' => @read_space(end)
    '\\' => @read_backslash(end)
    '&' => @read_entity()
    '*' | '_' | '~' => @read_emphasis()
    '<' if @rest().starts_with("<!--") => @read_comment()
    '|' => {
      @is_in_table_row = true
      @add(:boundary, at + 1)
    }
    else => @read_text(end)
  }
}

fn Reader.read_text(edit self, end: Size) {
  var stop = @at() + 1
  while stop < end and not may_start_markup.has(@source[stop]) { stop += 1 }

  // Spaces at the end of a line belong to its break.
  while blanks.has(@source[stop - 1]) { stop -= 1 }
  @add(:text, stop)
}

fn Reader.read_space(edit self, end: Size) {
  after = @source.skip(@at(), blanks)
  if after >= end or not newlines.has(@source[after]) { return @add(:text, after) }
  @read_line_break(if after - @at() >= 2 { :hard_break } else { :soft_break })
}

// Reads the rest of the line, and the next line's indentation.
fn Reader.read_line_break(edit self, kind: Kind) {
  end = @source.skip(lines.next_line(@source, @at()), blanks)
  @add(if @is_in_table_row { :boundary } else { kind }, end)
  @is_in_table_row = false
}

fn Reader.read_backslash(edit self, end: Size) {
  next = @at() + 1
  if next < end and newlines.has(@source[next]) { return @read_line_break(:hard_break) }
  if next < end and escapable.has(@source[next]) { return @add(:escape, next + 1) }
  @add(:stray, next)
}

fn Reader.read_entity(edit self) {
  next = @at() + 1
  if html.parse_reference(@source[next..], false) is some((_, size))
      and @source[next + size - 1] == ';' {
    return @add(:escape, next + size)
  }

  @add(:text, next)
}
