// A > or a | that's met inside a paragraph may still be first on its line, once the template is
// filled in. The two are judged differently, since to miss a block quote lays law open to fixes,
// while to see a row that isn't there hides a phrase that runs on to the next line.
part of markup

// A > need only start a line as it's printed. So it may follow a list's marker, a block's tag or a
// <br>, as in `- {% if late %}> The claimant shall`. In a cell, it's a comparison.
fn Reader.may_start_quote(self) -> Bool {
  last =
    @pieces.items.last_where(piece => silence.of_piece(@source, piece) is none) else return true

  match last.kind {
    :boundary => not is_cell_tag(@source[last.span.start..last.span.end])
    :soft_break | :hard_break => true
    else => false
  }
}

// A | has to start a line as it's typed, after nothing that might be printed.
fn Reader.starts_row(self) -> Bool {
  last = @pieces.items.last_where(piece => silence.of_piece(@source, piece)?.is_sure != true)
    else return true

  before = @source[..last.span.end].trim_prefix(byte_order_mark).trim_end_chars(blanks)
  before.is_empty() or newlines.has(before[before.size - 1])
}
