// Reads placeholders and template logic, in Jinja, Liquid, Handlebars and their like, and
// placeholders in angle brackets.

// What a piece of logic does to the text around it.
pub type Flow =
  | opens        // such as {% if a %}, or a loop, which may not run at all
  | alternative  // such as {% elif b %}
  | otherwise    // {% else %}
  | closes
  | plain  // such as a comment

const braces_and_spaces = ascii_set("\{} ")
const braces_and_sigils = ascii_set("\{}%#")
const padding = ascii_set("\{}%~-+ \t\r\n")
const letters = ascii_set_where(c => c.is_letter())
const may_start_tag = ascii_set("\{<")
const may_precede_string = ascii_set(" \t\r\n\{([,:=")

// Returns the tag that `text` starts with.
pub fn braced(text: Str) -> Str? { braced_from(text, paragraph: text) }

// Takes the rest of the letter and of the paragraph. Only a comment or a statement, which has a
// closer of its own, may run on past the paragraph.
pub fn braced_from(rest: Str, paragraph: Str) -> Str? {
  if delimited(rest, `{#`, `#}`) is some(comment) { return comment }
  if delimited(rest, `{{!--`, `--}}`) is some(comment) { return comment }
  counted = balanced(paragraph)
  if counted is some(tag) and tag.ends_with(`%}`) { return tag }
  delimited(rest, `{%`, `%}`) else counted
}

// A second opener shows that the first was never closed.
fn delimited(text: Str, opener: Str, closer: Str) -> Str? {
  (inside, _) = (try text.strip_prefix(opener)).cut_text(opener)
  text[..opener.size + (try inside.find_bytes(closer)) + closer.size]
}

// Counting braces covers {a}, {{ a }} and {% a %} alike.
fn balanced(text: Str) -> Str? {
  if text.get(0) != '{' { return none }
  var depth = 0, strings = Strings {}
  for at, byte in text.bytes {
    if strings.hide(text, at) { continue }
    if byte == '{' { depth += 1 }
    if byte == '}' { depth -= 1 }
    if depth == 0 { return text[..at + 1] }
  }

  none
}

// An opener or a closer in a string doesn't count.
type Strings { open_quote: u8? = none }

// Takes each byte of a tag in turn, and says whether it's in a string.
fn Strings.hide(edit self, text: [u8], at: Size) -> Bool {
  byte = text[at]
  if @open_quote is some(quote) {
    if byte == quote and text[at - 1] != '\\' { @open_quote = none }
    return true
  }

  if byte is '"' | '\'' and may_precede_string.has(text[at - 1]) { @open_quote = byte }
  false
}

// Finds <% … %> and << … >> in one text. An unclosed << is read past, so remembering where those
// are keeps the search linear.
pub type Angles { unclosed: Set<Size> = Set() }

pub fn Angles.new() -> Angles { Angles {} }

// Takes the text up to the end of a paragraph, and measures the placeholder at `start`.
pub fn Angles.size_at(edit self, text: Str, start: Size) -> Size? {
  if text[start] != '<' { return none }
  (opener, closer) = match try text.get(start + 1) {
    '%' => ("<%", "%>")
    '<' => ("<<", ">>")
    else => return none
  }

  // Counting fails where an apostrophe only seems to open a string.
  @balanced_size(text, start, opener, closer) else delimited(text[start..], opener, closer)?.size
}

fn Angles.balanced_size(edit self, text: [u8], start: Size, opener: Str, closer: Str) -> Size? {
  if @unclosed.has(start) { return none }
  var open = List<Size>(), strings = Strings {}, at = start
  while at < text.size {
    if strings.hide(text, at) {
      at += 1
    } else if text[at..].starts_with(opener) {
      open.push(at)
      at += opener.size
    } else if text[at..].starts_with(closer) {
      _ = open.pop()
      at += closer.size
      if open.is_empty() { return at - start }
    } else {
      at += 1
    }
  }

  @unclosed.extend(open)
  none
}

// Drops the logic and the spaces that pad its branches, and puts an x for each placeholder.
pub fn filled_in(text: Str) -> Text {
  var filled = "", rest = text, angles = Angles()
  while rest.find_in(may_start_tag) is some(at) {
    if rest[at] == '<' {
      size = angles.size_at(text, text.size - rest.size + at)
      filled.add(rest[..at] + if size is none { "<" } else { "x" })
      rest = rest[at + (size else 1)..]
      continue
    }

    tag = braced(rest[at..]) else break
    filled.add(if is_logic(tag) { "{rest[..at].trim_end()}" } else { "{rest[..at]}x" })
    rest = rest[at + tag.size..]
    if flow_of(tag) is some(:opens | :alternative | :otherwise) { rest = rest.trim_start() }
  }

  filled + rest
}

// Logic prints nothing, so unlike a placeholder it isn't a word.
pub fn is_logic(tag: Str) -> Bool { flow_of(tag) is not none }

// A <% … %> with no = is a placeholder, but starts and ends a block quote as logic does.
pub fn opens_scriptlet(text: Str) -> Bool { text.starts_with("<%") and not text.starts_with("<%=") }

// Returns none for a placeholder.
pub fn flow_of(tag: Str) -> Flow? {
  inside = tag.trim_chars(padding)
  if tag.trim_chars(braces_and_spaces).starts_with("%") {
    return statement_flow(inside[..inside.skip(0, letters)])
  }

  if inside is "else" | "^" { return :otherwise }
  if inside.starts_with("else ") { return :alternative }
  match try inside.get(0) {
    '#' if tag.starts_with(`{#`) => Flow.plain
    '#' | '^' => Flow.opens
    '/' => Flow.closes
    '!' => Flow.plain
    else => none
  }
}

fn statement_flow(keyword: Str) -> Flow {
  match keyword {
    "if" | "unless" | "for" | "case" => :opens
    "elif" | "elsif" | "elseif" | "when" => :alternative
    "else" | "empty" => :otherwise
    "endif" | "endunless" | "endfor" | "endcase" | "end" => :closes
    else => :plain
  }
}

// Logic such as {%- if a -%} or {{~#if a~}} removes the white space beside it.
pub fn trims_before(logic: Str) -> Bool {
  logic.trim_chars(braces_and_sigils).bytes.first() is some('-' | '~')
}

pub fn trims_after(logic: Str) -> Bool {
  logic.trim_chars(braces_and_sigils).bytes.last() is some('-' | '~')
}
