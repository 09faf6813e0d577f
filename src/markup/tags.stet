// HTML tags, and addresses in angle brackets.
part of markup

type Tag { name: Text, is_closing: Bool, has_attributes: Bool, size: Size }

type Role =
  | inline_law
  | block_law
  | code
  | emphasis(pieces.EmphasisTag)
  | wrapper
  | line_break
  | block
  | unknown

const tag_name_chars = ascii_set_where(c => c.is_letter() or c.is_digit() or c is '-' | '_')

fn role_of(name: Str) -> Role {
  match name {
    "q" | "cite" => :inline_law
    "blockquote" => :block_law
    "code" | "pre" | "script" | "style" => :code
    "a" | "span" | "abbr" | "small" | "big" | "font" | "wbr" => :wrapper
    "s" | "strike" | "ins" | "del" => :wrapper
    "br" => :line_break
    "p" | "div" | "hr" | "title" | "h1" | "h2" | "h3" | "h4" | "h5" | "h6" => :block
    "ul" | "ol" | "li" | "dt" | "dd" | "table" | "tr" | "td" | "th" => :block
    else => if pieces.EmphasisTag.from_name(name) is some(tag) { :emphasis(tag) } else { :unknown }
  }
}

fn Reader.read_angle_bracket(edit self, end: Size) {
  text = @source[@at()..end]
  if text.starts_with("<!--") { return @read_comment() }
  if @angled_size(@at(), end) is some(size) { return @add(:placeholder, @at() + size) }
  if text.starts_with("<%") { return @read_unclosed_placeholder(end) }
  if autolink_size(text) is some(size) { return @add(:address, @at() + size) }
  if @parse_tag(@at(), end) is some(tag) { return @read_tag(tag, end) }

  // An unclosed << is text, whatever word comes next.
  if role_of(tag_name(text)) is not :unknown and char_before(@source, @at()) != '<' {
    @complain("this tag has no closing >")
  }

  @add(:stray, @at() + 1)
}

fn Reader.read_tag(edit self, tag: Tag, paragraph_end: Size) {
  end = @at() + tag.size
  match role_of(tag.name) {
    :inline_law | :block_law | :code if tag.is_closing => {
      if not @is_open_in_quote("<{tag.name}", "</{tag.name}") {
        @complain("this </{tag.name}> has no <{tag.name}> before it")
      }

      @add(:unknown_tag, end)
    }
    :inline_law => @read_law(@element_end(tag))
    :block_law => {
      element_end = @element_end(tag)
      @add(:boundary, end)
      @read_law(element_end)
    }
    :code => @add(:code, @element_end(tag))
    // A fix may move or drop emphasis, and attributes might hold a placeholder.
    :emphasis(_) if tag.has_attributes => @add(:wrapper, end)
    :emphasis(name) =>
      @add(if tag.is_closing { :closes(:tag(name)) } else { :opens(:tag(name)) }, end)
    :wrapper => @add(:wrapper, end)
    :line_break => @read_break_tag(end, paragraph_end)
    :block => @add(:boundary, end)
    :unknown => @add(:unknown_tag, end)
  }
}

// A <br> and the newline after it are one break. Two breaks in a row part paragraphs.
fn Reader.read_break_tag(edit self, tag_end: Size, paragraph_end: Size) {
  is_second = @pieces.items.last()?.kind is some(:hard_break)
  after = @source.skip(tag_end, blanks)
  kind: Kind = if is_second { :boundary } else { :hard_break }
  if after < paragraph_end and newlines.has(@source[after]) { return @read_line_break(kind) }
  @add(kind, tag_end)
}

// Returns the end of the tag that closes the element that starts here.
fn Reader.element_end(edit self, opening: Tag) -> Size {
  var depth = 1, at = @at() + opening.size
  while @source[at..].find('<') is some(offset) {
    at += offset
    rest = @source[at..]
    if rest.starts_with("<!--") {
      at += rest.find_bytes("-->") else break
    } else if tag_name(rest) == opening.name and @parse_tag(at, @source.size) is some(tag) {
      at += tag.size
      depth += if tag.is_closing { -1 } else { 1 }
      if depth == 0 { return at }
    } else {
      at += 1
    }
  }

  @complain("this <{opening.name}> is never closed")
  @source.size
}

fn is_cell_tag(text: Str) -> Bool { text.starts_with("<") and tag_name(text) is "td" | "th" }

// These two take text that starts with <.

fn autolink_size(text: Str) -> Size? {
  size = try text.bytes[1..].find_where(c => c.is_space() or c is '<' | '>')
  inside = text[1..size + 1]
  if text[size + 1] == '>' and (inside.has(':') or inside.has('@')) { size + 2 } else { none }
}

fn tag_name(text: Str) -> Text {
  named = text[1..].trim_prefix("/")
  named[..named.skip(0, tag_name_chars)].lower_ascii()
}

fn Reader.parse_tag(edit self, start: Size, end: Size) -> Tag? {
  text = @source[start..end]
  name = tag_name(text)
  if not (try name.get(0)).is_letter() { return none }
  is_closing = text[1] == '/'
  name_end = name.size + if is_closing { 2 } else { 1 }
  var at = name_end, expects_value = false, open_quote: u8? = none
  while at < text.size {
    if @expression_size(start + at, end) is some(size) {
      at += size
      expects_value = false
      continue
    }

    if opens_expression(text.bytes[at..]) { return none }
    byte = text[at]
    if open_quote is some(quote) {
      if byte == quote { open_quote = none }
    } else if byte == '>' {
      return Tag { name, is_closing, has_attributes: at > name_end, size: at + 1 }
    } else {
      if byte == '<' { return none }
      if expects_value and byte is '"' | '\'' { open_quote = byte }
      if not byte.is_space() { expects_value = byte == '=' }
    }

    at += 1
  }

  none
}
