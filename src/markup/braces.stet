// Tells template logic from placeholders, in Jinja, Liquid, Handlebars and their like.

// What a piece of logic does to the text around it.
pub type Flow =
  | opens        // such as {% if a %}, or a loop, which may not run at all
  | alternative  // such as {% elif b %}
  | otherwise    // {% else %}
  | closes
  | plain  // such as a comment

const braces_and_spaces = ascii_set("\{} ")
const braces_and_sigils = ascii_set("\{}%#")
const padding = ascii_set("\{}%~-+ \t\r\n")
const letters = ascii_set_where(c => c.is_letter())

// Returns none for a placeholder. Logic prints nothing, so unlike a placeholder it isn't a word.
pub fn flow_of(braced: Str) -> Flow? {
  inside = braced.trim_chars(padding)
  if braced.trim_chars(braces_and_spaces).starts_with("%") {
    return statement_flow(inside[..inside.skip(0, letters)])
  }

  if inside is "else" | "^" { return :otherwise }
  if inside.starts_with("else ") { return :alternative }
  match try inside.get(0) {
    '#' if braced.starts_with(`{#`) => Flow.plain
    '#' | '^' => Flow.opens
    '/' => Flow.closes
    '!' => Flow.plain
    else => none
  }
}

fn statement_flow(keyword: Str) -> Flow {
  match keyword {
    "if" | "unless" | "for" | "case" => :opens
    "elif" | "elsif" | "elseif" | "when" => :alternative
    "else" | "empty" => :otherwise
    "endif" | "endunless" | "endfor" | "endcase" | "end" => :closes
    else => :plain
  }
}

// Logic such as {%- if a -%} or {{~#if a~}} removes the white space beside it.
pub fn trims_before(logic: Str) -> Bool {
  logic.trim_chars(braces_and_sigils).bytes.first() is some('-' | '~')
}

pub fn trims_after(logic: Str) -> Bool {
  logic.trim_chars(braces_and_sigils).bytes.last() is some('-' | '~')
}
