// Says where a | ends a table's cell. Anywhere else it's text.
part of markup

// Returns each run of lines that aren't blank, if one of them is a table's dividing line.
fn divided_runs(source: Str) -> List<Span> {
  var runs = List<Span>(), run_start: Size = 0, start: Size = 0, is_divided = false
  while start < source.size {
    line = source[start..lines.line_end(source, start)]
    next = lines.next_line(source, start + line.size)
    if line.is_blank() {
      if is_divided { runs.push(Span { start: run_start, end: start }) }
      is_divided = false
      run_start = next
    } else if line.has('|') and lines.divides_table(line.trim_prefix(byte_order_mark)) {
      is_divided = true
    }

    start = next
  }

  if is_divided { runs.push(Span { start: run_start, end: source.size }) }
  runs
}

fn is_in_any(runs: [Span], at: Size) -> Bool {
  runs.get(runs.partition_point(run => run.end <= at)) is some(run) and run.start <= at
}

pub fn Letter.is_in_table(self, at: Size) -> Bool { is_in_any(@tables, at) }

fn Reader.bars_end_cells(self) -> Bool { @is_in_table_row or is_in_any(@tables, @at()) }

fn Reader.read_bar(edit self, end: Size) {
  if not @bars_end_cells() and not @starts_row() { return @read_text(end) }
  @is_in_table_row = true
  @add(:boundary, @at() + 1)
}
