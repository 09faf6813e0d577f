// Reads a letter's markup. It builds no tree: every byte goes into one labeled piece, so that
// findings and fixes can refer to the source as it was typed.
part inline, emphasis, first_marks, links, tables, tags

import html
import unicode
import /src/span { Span }
import ./addresses { address_size }
import ./braces
import ./lines { Line, blanks, newlines }
import ./pieces { Emphasis, Kind, Pieces }
import ./silence

// `tables` are the runs of lines that have a table's dividing line.
pub data Letter { source: Str, pieces: Pieces, tables: List<Span>, mistakes: List<Mistake> }

// Broken markup, which leaves it unclear what is protected.
pub data Mistake { at: Size, message: Text }

pub fn Letter.text_of(self, span: Span) -> Str { @source[span.start..span.end] }

pub const byte_order_mark = "\u{feff}"

// `is_in_table` is for an excerpt, whose table's dividing line may be outside it.
pub fn read(source: Str, is_in_table: Bool = false) -> Letter {
  tables: List<Span> = if is_in_table {
    [Span { start: 0, end: source.size }]
  } else {
    divided_runs(source)
  }

  var reader = Reader { source, link_labels: link_labels(source), tables, pieces: Pieces() }
  if source.starts_with(byte_order_mark) { reader.add(:boundary, byte_order_mark.size) }
  if front_matter_size(reader.rest()) is some(size) { reader.add(:code, reader.at() + size) }
  while reader.at() < source.size { reader.read_block() }

  Letter {
    source,
    pieces: take reader.pieces,
    tables: take reader.tables,
    mistakes: take reader.mistakes,
  }
}

type Reader {
  source: Str,
  link_labels: Set<Text>,
  tables: List<Span>,
  pieces: Pieces,
  mistakes: List<Mistake> = [],
  openers: Openers = Openers {},
  angles: braces.Angles = braces.Angles(),
  margins: lines.Margins = lines.Margins(),
  is_in_table_row: Bool = false,
  quote_start: Size? = none,  // of the block quote that's being read, or that this may be part of
  may_be_law: Bool = false,
}

fn Reader.at(self) -> Size { @pieces.end }
fn Reader.rest(self) -> Str { @source[@at()..] }

// Labels the source up to `end`, and moves there.
fn Reader.add(edit self, kind: Kind, end: Size) {
  @pieces.add(kind, end, @may_be_law)
  if kind is :boundary { @openers = Openers {} }
}

fn Reader.complain(edit self, message: Str) { @mistakes.push(Mistake { at: @at(), message }) }

// A template may begin with "name: value" settings in YAML, between two lines of three dashes.
fn front_matter_size(text: Str) -> Size? {
  if text[..lines.line_end(text, 0)].trim_end() != "---" { return none }
  var start = lines.next_line(text, 0), has_setting = false
  while start < text.size {
    end = lines.line_end(text, start)
    line = text[start..end].trim_end()
    if line is "---" | "..." {
      return if has_setting { end } else { none }
    }

    if cannot_be_yaml(line) { return none }
    if line.has(':') and not line.starts_with("#") { has_setting = true }
    start = lines.next_line(text, end)
  }

  none
}

fn cannot_be_yaml(line: Str) -> Bool {
  first = line.get(0) else return false
  first is '*' | '|' or (first.is_letter() and not line.has(':'))
}

fn Reader.read_block(edit self) {
  line = lines.line_at(@source, @at())
  @margins.enter(line)
  if line.kind is not :quote { @quote_start = none }
  @add(:boundary, line.lead.start)
  @read_inline(line.lead.end)
  @add(:boundary, line.content)
  match line.kind {
    :blank | :rule => {}
    :quote => @read_block_quote()
    :fence => @read_fence(line)
    :heading => @read_inline(line.end)
    :link_definition => @read_link_definition(line)
    :prose => @read_inline(@paragraph_end())
  }

  if @may_be_law { @read_inline(@paragraph_end()) }
  @may_be_law = false
  @add(:boundary, lines.next_line(@source, @at()))
}

fn Reader.paragraph_end(self) -> Size {
  if @may_be_law { return lines.quote_end(@source, @at(), @margins) }
  lines.paragraph_end(@source, @at())
}

// As in Markdown, a quoted paragraph runs on through lines that have no > of their own. But from
// one that starts with logic or a comment, the rest of it may just as well be the writer's words.
fn Reader.read_block_quote(edit self) {
  @quote_start = @quote_start else @at()
  end = lines.line_end(@source, @at())
  if @source[@at() + 1..end].is_blank() { return @add(:law, end) }
  loop {
    law_end = lines.plain_lines_end(@source, @at(), @margins)
    if @at() == law_end { break }
    @read_law(law_end)
  }

  below = lines.line_at(@source, lines.next_line(@source, @at()))
  if below.continues_quote(@margins) {
    @add(:boundary, below.lead.start)
    @may_be_law = true
  }
}

// Markup in a block quote isn't read, so what's opened there may be closed in the words below it.
fn Reader.is_open_in_quote(self, opener: Str, closer: Str) -> Bool {
  start = @quote_start else return false
  quote = @source[start..@at()].lower_ascii()
  quote.count(opener) > quote.count(closer)
}

// Comments are kept apart from the law, since they may be exceptions. One may run on past `end`.
fn Reader.read_law(edit self, end: Size) {
  while @at() < end {
    offset = @source[@at()..end].find_bytes("<!--") else return @add(:law, end)
    @add(:law, @at() + offset)
    @read_comment()
  }
}

fn Reader.read_comment(edit self) {
  if @rest().find_bytes("-->") is some(offset) { return @add(:comment, @at() + offset + 3) }
  @complain("this comment is never closed")
  @add(:code, @source.size)
}

fn Reader.read_fence(edit self, opening: Line) {
  fence = @source[opening.content..lines.run_end(@source, opening.content)]
  var start = opening.next
  while start < @source.size {
    end = lines.line_end(@source, start)
    content = @source[start..end].trim()
    if content.starts_with(fence) and lines.run_end(content, 0) == content.size {
      return @add(:code, end)
    }

    start = lines.next_line(@source, end)
  }

  @complain("this code block is never closed")
  @add(:code, @source.size)
}

// The ends of the source count as spaces.
fn char_before(source: Str, at: Size) -> Char {
  var before = source[..at].trim_prefix(byte_order_mark)
  before.next_back() else ' '
}

fn char_after(source: Str, at: Size) -> Char {
  var after = source[at..]
  after.next_char() else ' '
}
