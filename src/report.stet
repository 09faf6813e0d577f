// Writes findings as FILE:LINE:COLUMN lines, which editors can jump to.
import printf
import ./markup/markup
import ./remedies { Remedy }
import ./review { Finding }

pub fn render(name: Str, source: Str, findings: [Finding]) -> Text {
  var report = "", position = Position {}
  if source.starts_with(markup.byte_order_mark) { position.at = markup.byte_order_mark.size }
  for finding in findings.sorted_by(finding => finding.at) {
    position.advance(source, finding.at)
    line = "{name}:{position.line}:{position.column}: {finding.label}: {finding.message}"
    report.add(printf.replace_control_chars(line + describe(finding.remedy)) + "\n")
  }

  report
}

fn describe(remedy: Remedy) -> Text {
  match remedy {
    :advice => ""
    :fix(_) => " [safe to fix]"
    :blocked(obstacle) => " [fix by hand: {obstacle.reason}]"
    :fixed => " [fixed]"
  }
}

// Columns count characters, and not bytes.
type Position { at: Size = 0, line: Int = 1, column: Int = 1 }

fn Position.advance(edit self, source: Str, to: Size) {
  for at in @at..to {
    if source[at] == '\n' or (source[at] == '\r' and source.get(at + 1) != '\n') {
      @line += 1
      @column = 1
    } else if source.is_boundary(at) {
      @column += 1
    }
  }

  @at = to
}

test "lines and columns count from 1, whatever ends the lines" {
  newline = each("\n", "\r\n", "\r")
  source = each("", "\u{feff}") + "é x{newline}{newline}£\t*y*"
  findings = ["y", "x"].map(label => {
    Finding { at: source.find_bytes(label) else panic("it's there"), label, message: "m" }
  })

  expect render("a.md", source, findings) == "a.md:1:3: x: m\na.md:3:4: y: m\n"
}

test "a letter can't send control codes to the terminal" {
  finding = Finding { at: 0, label: "x", message: "\u{1b}[2J" }
  expect render("a\n", "", [finding]) == "a\u{fffd}:1:1: x: \u{fffd}[2J\n"
}
