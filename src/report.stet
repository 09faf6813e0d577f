// Writes findings as FILE:LINE:COLUMN lines, which editors can jump to.
import printf
import ./markup/markup
import ./remedies { Remedy }
import ./review { Finding }

pub fn render(name: Str, source: Str, findings: [Finding]) -> Text {
  // Every finding is printed, with the line and the column where it was typed.
  claim every finding in findings {
    result.contains(
      line_for(name, line_of(source, finding.at), column_of(source, finding.at), finding)
    )
  }

  // A byte-order mark takes no column.
  var position = Position { column: if source.starts_with(markup.byte_order_mark) { 0 } else { 1 } }
  var report = ""
  in_order = findings.sorted_by(finding => finding.at)
  for index, finding in in_order {
    // The position is carried from one finding to the next, so it has to stay right.
    invariant position.is_right_in(source)
    invariant every later in in_order[index..] { position.at <= later.at }
    invariant every done in in_order[..index] {
      report.contains(line_for(name, line_of(source, done.at), column_of(source, done.at), done))
    }

    position.advance(source, finding.at)
    report.add(line_for(name, position.line, position.column, finding))
  }

  report
}

fn line_for(name: Str, line: Int, column: Int, finding: Finding) -> Text {
  text = "{name}:{line}:{column}: {finding.label}: {finding.message}"
  printf.replace_control_chars(text + describe(finding.remedy)) + "\n"
}

fn describe(remedy: Remedy) -> Text {
  match remedy {
    :advice => ""
    :fix(_) => " [safe to fix]"
    :blocked(obstacle) => " [fix by hand: {obstacle.reason}]"
    :fixed => " [fixed]"
  }
}

// Columns count characters, and not bytes.
type Position { at: Size = 0, line: Int = 1, column: Int = 1 }

fn Position.advance(edit self, source: Str, to: Size) {
  claim if old @at <= to and (old self).is_right_in(source) { @is_right_in(source) and @at == to }

  for at in @at..to {
    if source[at] == '\n' or (source[at] == '\r' and source.get(at + 1) != '\n') {
      @line += 1
      @column = 1
    } else if source.is_boundary(at) {
      @column += 1
    }
  }

  @at = to
}

spec fn Position.is_right_in(self, source: Str) -> Bool {
  @line == line_of(source, @at) and @column == column_of(source, @at)
}

spec fn line_of(source: Str, at: Int) -> Int {
  claim 1 <= result <= max(at, 0) + 1

  1 + range_list(0, at).count(earlier => ends_line(source, earlier))
}

spec fn column_of(source: Str, at: Int) -> Int {
  claim 0 <= result <= max(at, 0) + 1

  start = line_start(source, at)
  chars = range_list(start, at).count(earlier => starts_char(source, earlier))
  if start == 0 and source.starts_with(markup.byte_order_mark) { chars } else { chars + 1 }
}

spec fn line_start(source: Str, at: Int) -> Int {
  claim 0 <= result <= max(at, 0)

  if at <= 0 { 0 } else if ends_line(source, at - 1) { at } else { line_start(source, at - 1) }
}

// A line ends with LF, CR LF or CR.
spec fn ends_line(source: Str, at: Int) -> Bool {
  source.bytes.get(at) == '\n'
    or (source.bytes.get(at) == '\r' and source.bytes.get(at + 1) != '\n')
}

spec fn starts_char(source: Str, at: Int) -> Bool {
  source.bytes.get(at) is some(0..=0x7f | 0xc0..=0xff)
}

test "lines and columns count from 1, whatever ends the lines" {
  newline = each("\n", "\r\n", "\r")
  source = each("", "\u{feff}") + "é x{newline}{newline}£\t*y*"
  findings = ["y", "x"].map(label => {
    Finding { at: source.find_bytes(label) else panic("it's there"), label, message: "m" }
  })

  expect render("a.md", source, findings) == "a.md:1:3: x: m\na.md:3:4: y: m\n"
}

test "a letter can't send control codes to the terminal" {
  finding = Finding { at: 0, label: "x", message: "\u{1b}[2J" }
  expect render("a\n", "", [finding]) == "a\u{fffd}:1:1: x: \u{fffd}[2J\n"
}
