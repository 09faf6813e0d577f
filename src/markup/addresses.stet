// Recognizes web and mail addresses that are typed with no markup around them.
import html
import /src/enclosures

const name_chars =
  ascii_set_where(c => c.is_letter() or c.is_digit() or c is '.' | '_' | '-' | '+' | '%' | '@')

const enders = ascii_set(" \t\r\n<>[]\{}\"`*\\")
const trailing_punctuation = ascii_set(".,;:!?)'_~-|")

// Returns the size of the address that starts at `at`, if one does.
pub fn address_size(source: Str, at: Size, bars_end_cells: Bool) -> Size? {
  if not starts_path(source, at) and not (starts_name(source, at) and is_address(source[at..])) {
    return none
  }

  var size = 0, is_in_query = false
  for c in source[at..].chars {
    if enders.has(source[at + size]) or c.is_space() or c == '—' { break }
    if ends_address(c) or (c == '&' and starts_quotation_entity(source[at + size + 1..])) { break }

    if c == '|' and (bars_end_cells or not is_in_query) { break }
    if c == '=' { is_in_query = true }
    size += c.utf8_size()
  }

  source[at..at + size].trim_end_chars(trailing_punctuation).size
}

// A straight apostrophe may be part of an address.
fn ends_address(c: Char) -> Bool { enclosures.is_quotation_mark(c) and c != '\'' }

// Takes what follows an &.
fn starts_quotation_entity(text: Str) -> Bool {
  html.parse_reference(text, false) is some((meaning, size))
    and text[size - 1] == ';'
    and meaning.chars.any(ends_address)
}

fn is_alphanumeric(byte: u8) -> Bool { byte.is_letter() or byte.is_digit() }

// A path such as /claims/new stands alone, or follows a placeholder for its host.
fn starts_path(source: [u8], at: Size) -> Bool {
  source[at] == '/'
    and (at == 0
      or source[at - 1].is_space()
      or source[at - 1] == '('
      or ends_with_placeholder(source[..at]))
    and at + 1 < source.size
    and is_alphanumeric(source[at + 1])
}

fn ends_with_placeholder(text: [u8]) -> Bool {
  text.ends_with("}") or text.ends_with("%>") or text.ends_with(">>")
}

// Is this the first letter or digit of a run of name characters?
fn starts_name(source: [u8], at: Size) -> Bool {
  if not is_alphanumeric(source[at]) { return false }
  for before in reverse 0..at {
    if is_alphanumeric(source[before]) { return false }
    if not name_chars.has(source[before]) { break }
  }

  true
}

fn is_address(text: [u8]) -> Bool {
  name = text[..text.skip(0, name_chars)]
  after = text[name.size..]
  if after.starts_with("://") { return true }
  if after.starts_with(":") and name.equals_no_case_ascii("mailto") { return true }
  name.has('@') or is_dotted_name(name.trim_end_chars(trailing_punctuation))
}

// True of gov.uk and form.pdf, but not of e.g, 10.30am or wait...then.
fn is_dotted_name(name: [u8]) -> Bool {
  (stem, some(ending)) = name.cut_last('.') else return false
  if stem.ends_with(".") { return false }
  ending.size >= 2 and (ending.all(c => c is 'a'..='z') or ending.all(c => c is 'A'..='Z'))
}
