// These tests type letters from parts whose meaning is known, so they needn't ask the reader which
// words are the writer's own.
import ./fixing
import ./markup/markup
import ./report
import ./review { Checker }
import ./style

// What should become of a "UC". One that's left is reported, with a reason.
type Fate = spared | left(Text) | fixed

fn expect_fates(source: Str, fates: [Fate]) {
  checker = Checker(style.parse("[uc]\navoid: UC\nprefer: Universal Credit\narticle: a\nsafe: yes"))
  letter = markup.read(source)
  places = source.find_all_bytes("UC")
  expect places.size == fates.size

  var verdicts = List<(Size, Text)>(), fixed = copy source
  for index, fate in reverse fates {
    if fate is :left(reason) { verdicts.insert(0, (places[index], "fix by hand: {reason}")) }
    if fate is :fixed {
      verdicts.insert(0, (places[index], "safe to fix"))
      fixed = "{fixed[..places[index]]}Universal Credit{fixed[places[index] + 2..]}"
    }
  }

  found = checker.review(letter).map(finding => {
    line = report.render("", source, [finding])
    (finding.at, "{(line.cut('[').1 else line).trim_suffix("]\n")}")
  })

  expect (source, found) == (source, verdicts)
  expect fixing.fix(checker, letter).text == fixed
}

table Silent   | text: Str {
  statement    | `{% else %}`
  handlebars   | `{{/if}}`
  remark       | `{# a #}`
  comment      | "<!-- a -->"
  indented     | `  {% if a %} `
  long_logic   | "\{% if a\n  and b %}"
  long_remark  | "\{# a\n\n- b #}"
  long_comment | "<!-- a\n\nb -->"
  scriptlet    | "<% if a %>"
  mixed        | `<%- a -%> {% b %}<%# c %>`
  long_script  | "<% if a &&\n  b %>"
}

type Line =
  | quoted(lead: Silent?)
  | plain
  | after_placeholder
  | after_printing_scriptlet
  | with_logic_inside
  | after_silent(Silent)
  | below_silent(Silent)
  | list_item
  | blank

fn Line.typed(self) -> Text {
  match self {
    :quoted(lead) => "{lead?.text else ""}> a \{% else %} UC b"
    :plain => "a UC b"
    :after_placeholder => `{{ a }} UC b`
    :after_printing_scriptlet => "<%= a %>> UC b"
    :with_logic_inside => "a \{% else %}<!-- a\n\{% a %} --> UC b"
    :after_silent(lead) => "{lead.text} a UC b"
    :below_silent(lead) => "{lead.text}\na UC b"
    :list_item => "- a UC b"
    :blank => "\na UC b"
  }
}

test "each line near a block quote is law, may be law or is the writer's own" (lines: List<Line>) {
  var fates = List<Fate>()
  for line in lines {
    above = fates.last() else Fate.fixed
    fates.push(match line {
      :quoted(_) => :spared
      :list_item | :blank => :fixed
      :after_silent(_) | :below_silent(_) if above is :spared =>
        :left("it may be part of the quotation above")
      else => above
    })
  }

  newline = each("\n", "\r\n", "\r")
  expect_fates(lines.map(line => line.typed()).join("\n").replace("\n", newline), fates)
}

// What's typed before a block quote's >, and the column where the text of its list item starts.
table Setting | text: Str      | margin: Size {
  top         | ""             | 0
  nudged      | "   "          | 0
  after_list  | "- a\n\nb\n  " | 0
  item        | "- "           | 2
  logic_item  | `{% if a %}- ` | 2
  below_item  | "1. a\n\n   "  | 3
  footnote    | "[^a]: "       | 0
  inner_item  | "- a\n  10. "  | 6
}

table Marker | text: Str {
  bullet     | "- a UC b"
  numbered   | "1. a UC b"
  bracketed  | "2) * a UC b"
  heading    | "## a UC b"
}

// What may come between a block quote and a marker, where INDENT stands for the indentation.
table Approach | text: Str                  | has_logic: Bool {
  direct       | "INDENT"                   | false
  below_rule   | "INDENT---\nINDENT"        | false
  below_fence  | "INDENT~~~\nINDENT"        | false
  below_empty  | "INDENT-\nINDENT>\nINDENT" | false
  below_logic  | "\{% if a %}\nINDENT"      | true
  below_remark | "<!-- a\n\nb -->\nINDENT"  | true
  after_logic  | `INDENT{% if a %}`         | true
  logic_first  | `{% if a %}INDENT`         | true
}

test "below a block quote, a marker starts a block unless it's indented by four columns" (
  setting: Setting,
  lines: List<(Approach, Marker)>,
  last: Marker,
) {
  deep = setting.margin + 4
  indent = each(" ".repeat(deep), " ".repeat(deep + 3), "\t".repeat(deep.ceil_div(4)))
  var source = "{setting.text}> a UC b\n", fates: List<Fate> = [:spared], fate = Fate.spared
  for (approach, marker) in lines {
    if approach.has_logic { fate = :left("it may be part of the quotation above") }
    source.add("{approach.text.replace("INDENT", indent)}{marker.text}\n")
    fates.push(fate)
  }

  source.add(" ".repeat(each(0, setting.margin, deep - 1)) + last.text)
  expect_fates(source, fates + [Fate.fixed])
}

test "a scriptlet may stand on either side of a quoted item's marker" {
  expect_fates(each("<% if a %>- > UC", "- <% if a %>> UC", "a\n<% if a %> 1. > UC"), [Fate.spared])
}

test "a scriptlet is still one word, and starts no other block" {
  limits = Checker(style.parse("[long]\nmax words: 1"))
  rest = each("- b", "# b", "| b", "[b]: c")
  expect limits.review(markup.read("a\n<% if a %> {rest}")).map(finding => finding.message)
    == limits.review(markup.read("a\n<%= a %> {rest}")).map(finding => finding.message)
}

table Delimiters | opener: Str | closer: Str {
  braces         | `{{`        | `}}`
  percent        | "<%"        | "%>"
  angles         | "<<"        | ">>"
}

// What a placeholder may hold. OPEN and CLOSE stand for its own delimiters.
table Holding | text: Str {
  phrase      | "UC"
  sentences   | "a. The b"
  comparison  | "f(:a => 1) < 2"
  filter      | `| f("b")`
  marks       | "*a* [b] `c"
  tag         | "<q>"
  line_break  | "a\nb"
  string      | `"CLOSE UC"`
  opener      | "'OPEN'"
  nested      | "OPEN a CLOSE UC"
}

// Where a placeholder may stand, as X.
table Place  | text: Str {
  sentence   | "a X b"
  line_start | "a\nX b"
  emphasis   | "*a X* b"
  after_back | "<< a X b"
  cell       | "| X | b |"
  host       | "X/UC b"
  link       | "[a](X/UC) b"
  attribute  | `<a href="X" title="a UC b">b</a>`
  in_tag     | "<p X UC>b"
  definition | "[a]: X/UC (a UC b)\n\nb"
}

test "a placeholder is one word and is spared, whatever it holds and wherever it stands" (
  delimiters: Delimiters,
  held: List<Holding>,
  place: Place,
) {
  // A definition has to be on one line.
  parts = held.filter(one => not (place is :definition and one is :line_break))
  placeholder = "OPEN {parts.map(one => one.text).join(" ")} CLOSE"
    .replace("OPEN", delimiters.opener)
    .replace("CLOSE", delimiters.closer)

  source = "{place.text.replace("X", placeholder)} UC"
  expect_fates(source, List.filled(source.count("UC") - 1, Fate.spared) + [Fate.fixed])

  limits = Checker(style.parse("[long]\nmax words: 1"))
  expect limits.review(markup.read(source)).map(finding => finding.message)
    == limits.review(markup.read("{place.text.replace("X", `{a}`)} UC")).map(one => one.message)
}

// How a line may start, and whether that makes it a table's row.
table RowStart  | text: Str                    | is_row: Bool {
  word          | "a | "                       | false
  item          | "- | "                       | false
  placeholder   | `{{ a }} | `                 | false
  tag           | "<x> | "                     | false
  escaped       | `\| a | `                    | false
  bar           | "| "                         | true
  indented      | "  |"                        | true
  after_logic   | `{% if a %} <!-- b -->| `    | true
  after_comment | "<!-- a\nb -->\{# c\nd #}| " | true
}

table Divider | text: Str                    | divides: Bool {
  plain       | "--- | ---"                  | true
  framed      | "|---|"                      | true
  aligned     | "  |:-|:-:| -: | "           | true
  optional    | `{% if a %}--|--{% endif %}` | true
  remarked    | `--|--{# a #}|-- <!-- b -->` | true
  rule        | "---"                        | false
  empty_row   | "| | |"                      | false
  words       | "--- | a"                    | false
  colons      | "-:- | :"                    | false
}

type RunLine = row(RowStart) | divider(Divider)

test "a bar ends a cell just in a row, or in a run with a dividing line" (
  runs: List<List<RunLine>>,
) {
  // After a blank line, a first rule can't open front matter.
  var source = "\n", fates = List<Fate>()
  for run in runs {
    is_table = run.any(line => line is :divider(one) and one.divides)
    for line in run {
      match line {
        :divider(one) => source.add("{one.text}\n")
        :row(start) => {
          source.add("{start.text}b|UC|c a.org?b=c|UC d | UC\n")
          fates.extend(
            if is_table or start.is_row {
              [Fate.fixed, Fate.fixed, Fate.fixed]
            } else {
              [Fate.left("it's joined to something else"), Fate.spared, Fate.fixed]
            }
          )
        }
      }
    }

    source.add(" \n")
  }

  expect_fates(source.replace("\n", each("\n", "\r\n", "\r")), fates)
}

test "a phrase runs on from a line with a bar, unless that's a table's row" (
  start: RowStart,
  divider: Divider,
) {
  checker = Checker(style.parse("[a]\navoid: prior to\nprefer: before\nsafe: yes"))
  source = "{start.text}prior\nto | b\n{divider.text}"
  expect fixing.fix(checker, markup.read(source)).text
    == if start.is_row or divider.divides { source } else { source.replace("prior\nto", "before") }
}

test "a table between two rules at the top of a letter isn't front matter" {
  expect_fates("---\n| UC\n \n  |:-|:-:| -: | \n---\n", [Fate.fixed])
}
