// A letter as its reader sees it, with the markup gone. Each glyph knows where it was typed.
import html
import unicode
import ./markup/braces { Flow }
import ./markup/markup { Letter }
import ./span { Span }
import ./spelling

pub type Face =
  | char(Char)   // any run of spaces and line breaks is one ' '
  | value        // a placeholder, an address or code, which stands for one word
  | logic(Flow)  // template logic, which prints nothing, or a tag that isn't known
  | law(Law)     // which isn't the writer's wording
  | boundary

// What quoted law does to the sentences around it. `initial` starts its first word.
pub data Law { initial: Char?, ends_sentence: Bool }

pub data Glyph { face: Face, span: Span }

pub fn Face.is_word_char(self) -> Bool { self is :char(c) and spelling.is_word_char(c) }
pub fn Face.is_wordlike(self) -> Bool { self is :value or @is_word_char() }

pub fn Face.is_spacelike(self) -> Bool { self is :char(' ') | :logic(_) | :law(_) | :boundary }

// The letter has a boundary beyond each end.
pub fn face_at(glyphs: [Glyph], index: Int) -> Face { glyphs.get(index)?.face else :boundary }

// Returns the source that a run of glyphs came from, with the markup between them.
pub fn source_span(run: [Glyph]) -> Span {
  require not run.is_empty()

  Span { start: run[0].span.start, end: run[run.size - 1].span.end }
}

pub fn text_of(run: [Glyph]) -> Text {
  var text = ""
  for glyph in run {
    text.push_char(match glyph.face {
      :char(c) => c
      :value | :logic(_) | :law(_) => '…'
      :boundary => '\n'
    })
  }

  text
}

pub fn glyphs_of(letter: Letter) -> List<Glyph> {
  var glyphs = List<Glyph>()
  for piece in letter.pieces.items {
    text = letter.text_of(piece.span)
    match piece.kind {
      :text | :stray => for (offset, c) in unicode.char_indices(text) {
        start = piece.span.start + offset
        add_char(edit glyphs, c, Span { start, end: start + c.utf8_size() })
      }
      :escape => for c in unescape(text).chars { add_char(edit glyphs, c, piece.span) }
      :soft_break | :hard_break => add_char(edit glyphs, ' ', piece.span)
      :opens(_) | :closes(_) | :wrapper | :link_target | :comment => {}
      :boundary => glyphs.push(Glyph { face: :boundary, span: piece.span })
      :placeholder | :address | :code => glyphs.push(Glyph { face: :value, span: piece.span })
      :law => {
        law = Law { initial: initial_of(text), ends_sentence: ends_sentence(text) }
        glyphs.push(Glyph { face: :law(law), span: piece.span })
      }
      :logic(flow) => glyphs.push(Glyph { face: :logic(flow), span: piece.span })
      :unknown_tag => glyphs.push(Glyph { face: :logic(:plain), span: piece.span })
    }
  }

  drop_trimmed_spaces(letter, edit glyphs)
  glyphs
}

fn drop_trimmed_spaces(letter: Letter, edit glyphs: List<Glyph>) {
  var trimmed = Set<Span>()
  for index, glyph in glyphs {
    if glyph.face is not :logic(_) { continue }
    logic = letter.text_of(glyph.span)
    if braces.trims_before(logic) and glyphs.get(index - 1) is some(last) { trimmed.add(last.span) }
    if braces.trims_after(logic) and glyphs.get(index + 1) is some(next) { trimmed.add(next.span) }
  }

  glyphs.retain(glyph => not (glyph.face is :char(' ') and trimmed.has(glyph.span)))
}

fn add_char(edit glyphs: List<Glyph>, c: Char, span: Span) {
  if unicode.is_default_ignorable(c) { return }
  if edit glyphs.last() is some(last) and last.face is :char(previous) {
    if previous == ' ' and c.is_space() { return }
    if unicode.compose_chars(previous, c) is some(accented) {
      last = Glyph { face: :char(accented), span: Span { start: last.span.start, end: span.end } }
      return
    }
  }

  glyphs.push(Glyph { face: :char(if c.is_space() { ' ' } else { c }), span })
}

fn unescape(escape: Str) -> Text {
  if escape.starts_with("&") { html.unescape(escape) } else { escape[1..] }
}

fn initial_of(law: Str) -> Char? {
  var is_in_tag = false
  for c in html.unescape(law).chars {
    if c is '<' | '>' { is_in_tag = c == '<' }
    if not is_in_tag and spelling.is_word_char(c) { return c }
  }

  none
}

fn ends_sentence(law: Str) -> Bool {
  (words, _) = law.cut_last_text("</")
  var bare = unicode.trim_where(words, c => spelling.straighten(c) is ' ' | '"' | '\'' | '*' | '_')
  bare.next_back() is some('.' | '!' | '?')
}

fn seen(source: Str) -> Text { text_of(glyphs_of(markup.read(source))) }

expect seen("**pri**or \n  [to](x)<!-- y --> <i>it</i>") == "prior to it"
expect seen("a&nbsp; b\\* com&shy;mence e\u{301}") == "a b* commence é"
expect seen(`|a {b} <q>c</q> d.org|e`) == "\na … … …\ne"
expect source_span(glyphs_of(markup.read("*é* &amp;"))) == Span { start: 1, end: 10 }
