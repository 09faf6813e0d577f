import ./fixing
import ./report
import ./trials { House }

const house_style = """
  [padding]
  avoid: hereby
  avoid: of course
  avoid: 1st of all
  avoid: and so on.
  remove: yes
  safe: yes

  [decision]
  avoid: ruling
  avoid: prior order
  avoid: DEC
  prefer: decision
  safe: yes

  [extra]
  avoid: further
  prefer: extra
  safe: yes

  [unpaid]
  avoid: overdue
  prefer: unpaid
  safe: yes

  [per]
  avoid: per
  prefer: for a
  safe: yes

  [evisa]
  avoid: digital status
  prefer: eVisa
  safe: yes

  [phone]
  avoid: iphone
  prefer: phone
  safe: yes

  [site]
  avoid: our site
  prefer: gov.uk
  safe: yes

  [number]
  avoid: item one
  prefer: 1.
  safe: yes

  [too]
  avoid: , too
  prefer: ; also
  safe: yes
  """

const house = House { rules: house_style }

test "a capital passes through emphasis, links, comments and brackets" {
  (before, after) = each(("**", "**"), ("[", "](x)"), ("<!-- a -->", ""), ("(", ")"))
  expect house.fixed("Pay. Hereby {before}élan{after}") == "Pay. {before}Élan{after}"
  expect house.fixed("Pay. Of course: {before}further{after}") == "Pay. {before}Extra{after}"
}

test "a digit passes on a capital, and a replaced capital gets one" {
  expect house.fixed("Send bills etc. 1st of all, pay. Hereby DEC.")
    == "Send bills etc. Pay. Decision."
}

test "only a sentence's start gives up its comma or its capital" {
  expect house.fixed("We Hereby pay. of course, pay") == "We pay. of course, pay"
  expect house.fixed("of course, pay of course, pay") == "pay, pay"
}

test "a capital starts a sentence if it's the phrase's first letter, and the style's is small" {
  expect house.fixed("Sir,\n1ST OF ALL, we pay") == "Sir,\nWe pay"
  expect house.fixed("Sir, {each("1st Of All", "of Course")} we pay") == "Sir, we pay"
  expect house.fixed("We Hereby, and you, pay") == "We, and you, pay"
  expect house.fixed("We [Hereby pay](x)") == "We [Pay](x)"

  // The shorter match has a capital that the style doesn't list, but it isn't the one that's cut.
  nested = House { rules: "[a]\navoid: I confirm\navoid: i\nremove: yes\nsafe: yes" }
  expect nested.fixed("So, I confirm we pay") == "So, we pay"
}

test "logic or a link's edge lets a capital start a sentence, and an ordinary capital starts none" {
  expect house.fixed(`We {% if a %}HEREBY give{% endif %}`) == `We {% if a %}Give{% endif %}`
  expect house.fixed("We [HEREBY give](x)") == "We [Give](x)"
  expect house.fixed("Form sent hereby\nWe pay") == "Form sent We pay"
}

test "a phrase that starts a sentence by its capital never goes with the gap before" {
  expect house.verdicts(each("Send it\nHereby.", `Send {{ it }} Hereby.`)) == ["padding fragment"]
  expect house.verdicts("Sir\nHereby <!-- a -->we pay") == ["padding markup"]
}

test "a removal keeps the line break above a phrase that starts a sentence" {
  expect house.fixed("**Sent hereby**\nOf course, we pay") == "**Sent**\nOf course, we pay"
  expect house.verdicts("Sent hereby\nOf course, we pay") == ["padding fix", "padding fragment"]
  expect house.fixed("Paid. Hereby,\nOf course we pay") == "Paid. Hereby,\nWe pay"
  expect house.verdicts("Paid. Hereby,\nOf course we pay") == ["padding fragment", "padding fix"]
  expect house.verdicts("<b>Sent </b><b>\nHereby,</b> we pay") == ["padding markup"]
}

test "a line break still goes with a phrase if that joins no such sentence to the line above" {
  expect house.fixed("Sir,\nHereby,\nOf course we pay") == "Sir,\nOf course we pay"
  expect house.fixed("Hereby,\nOf course we pay") == "Of course we pay"
  expect house.fixed("Paid. Hereby, Of course we pay") == "Paid. Of course we pay"
  expect house.fixed("We hereby\nof course pay") == "We of course pay"
}

test "no capital passes to what's never rewritten" {
  next = each(
    "<q>we</q>",
    `"we"`,
    "[we]",
    "`we`",
    "$we",
    "gov.uk",
    `£{{ a }}`,
    `www.{{ host }}`,
    `we{% if a %}2{% endif %}@a.org`,
    `{# a #}we`,
  )
  expect house.verdicts("Hereby {next} pay") == ["padding fragment"]
  expect house.fixed("If so, hereby {next} pay") == "If so, {next} pay"
  expect house.verdicts("Hereby our site pays") == ["padding fragment", "site fix"]
}

test "a name keeps its small letter, whether it's typed or put in, and that outranks the markup" {
  expect house.verdicts("Hereby <!-- a -->eVisas count") == ["padding fragment"]
  expect house.verdicts("Hereby <!-- a -->digital status counts")
    == ["padding fragment", "evisa fix"]
  expect house.fixed("Hereby iPhone calls", only: ["padding"]) == "Hereby iPhone calls"
  expect house.fixed("Hereby digital status", only: ["padding"]) == "Digital status"
  expect house.fixed("hereby eVisas count") == "eVisas count"
}

test "a forced break is no gap" {
  expect house.fixed("We hereby<br>pay") == "We<br>pay"
  expect house.verdicts(each("Hereby<br>we pay", "Hereby  \nwe pay", "Send it<br>hereby."))
    == ["padding fragment"]
  expect house.verdicts("We of<br>course pay") == ["padding markup"]
}

test "a phrase needs a word beside its gap in every branch" {
  expect house.fixed(`Send {% if a %}it{% else %}them{% endif %} hereby.`)
    == `Send {% if a %}it{% else %}them{% endif %}.`
  source = each(
    `Pay, {% if a %}now{% endif %} hereby.`,
    `If so, hereby {% if a %}pay{% endif %}.`,
    `We {% if a %}hereby{% endif %} pay`,
    "| hereby | a |",
    "Hereby\n- a",
    "<q>Pay.</q> hereby.",
  )
  expect house.verdicts(source) == ["padding fragment"]
}

test "the word before has to touch the gap" {
  word = each("50%", `{{ it }}`, "<q>it</q>", "**it**")
  expect house.fixed("Send {word} hereby.") == "Send {word}."
  expect house.verdicts("Send {each("(it)", "it;", "it -")} hereby.") == ["padding fragment"]
}

test "a phrase goes with the gap before where markup needs the one after" {
  expect house.fixed("[Send it hereby](x) now") == "[Send it](x) now"
  expect house.fixed("We\nhereby <!-- a -->pay") == "We <!-- a -->pay"
  expect house.verdicts("We [hereby](x) pay") == ["padding markup"]
}

// What's typed before a sentence, and whether Markdown could start a block of HTML just after it.
table Outset | text: Str                  | starts_line: Bool | starts_block: Bool {
  letter     | ""                         | true              | true
  marked     | "\u{feff}"                 | true              | true
  paragraph  | "Pay.\n\n  "               | true              | true
  below_head | "# Pay\n"                  | true              | true
  item       | "Pay:\n- "                 | true              | true
  inner_item | "1. * "                    | true              | true
  below_row  | "| a |\n"                  | true              | true
  logic      | `{% if a %}`               | true              | true
  branch     | `{% if a %}Pay.{% else %}` | true              | true
  two_breaks | "Pay.<br><br>\n"           | true              | true
  later_line | "Pay.\n"                   | true              | false
  sentence   | "Pay. "                    | false             | false
  heading    | "# "                       | false             | false
  cell       | "| a | "                   | false             | false
  element    | "<p>"                      | false             | false
}

// What follows a phrase, and whether it starts a block of HTML in CommonMark. A tag that's alone on
// its line does, but can't interrupt a paragraph.
table Markup | text: Str            | interrupts: Bool | opens_block: Bool {
  word       | "we"                 | false            | false
  emphasis   | "*<!-- a -->we*"     | false            | false
  link       | `<a href="x">we</a>` | false            | false
  comment    | "<!-- a -->*we*"     | true             | true
  spaced     | "<!-- a --> we"      | true             | true
  lone_tag   | "<span>\nwe</span>"  | false            | true
  lone_bold  | "<b> \r\nwe</b>"     | false            | true
}

test "padding goes just if that turns no line into raw HTML" {
  (outset, next) = (each(Outset.all), each(Markup.all))
  source = "{outset.text}{each("Hereby", "**Of course**,", "Of *course*:")} {next.text} pay"
  is_html = (outset.starts_line and next.interrupts) or (outset.starts_block and next.opens_block)

  // A heading or a cell ends with its line, so no word follows the phrase there.
  is_last = outset is :heading | :cell and next is :lone_tag | :lone_bold
  verdict = if is_html { "markup" } else if is_last { "fragment" } else { "fix" }
  expect (source, house.verdicts(source)) == (source, ["padding {verdict}"])
}

test "padding that starts an item may go before logic or code, unless a comment could come first" {
  next = each(`{% if a %}we{% else %}you{% endif %}`, "`we`")
  expect house.fixed("- hereby {next} pay") == "- {next} pay"
  expect house.verdicts(`- hereby {% if a %}we{% else %}<!-- a -->you{% endif %} pay`)
    == ["padding markup"]
  expect house.verdicts("- hereby <pre>we</pre> pay") == ["padding markup"]
  expect house.fixed("Hereby\n<!-- a -->we pay") == "<!-- a -->We pay"
}

test "a [fixed] line gives the place just after the cut" {
  (source, place) = each(
    ("**We hereby** pay", "1:8"),
    ("Send **it hereby**.", "1:10"),
    ("We hereby **pay**", "1:4"),
    ("Send it\nhereby.", "1:8"),
  )
  done = fixing.fix(house.checker(), markup.read(source))
  expect report.render("a", done.text, done.findings)
    == "a:{place}: padding: remove \"hereby\" [fixed]\n"
}

test "a removal waits for the one directly before it, if that's made" {
  expect house.fixed("Hereby, of course hereby we pay") == "Of course we pay"
  expect house.verdicts("Hereby (of course we pay)") == ["padding fix", "padding fragment"]
  expect house.verdicts("a hereby hereby claim") == ["padding article", "padding fix"]
  expect house.fixed("Send it hereby. Of course we pay") == "Send it. We pay"
}

test "a capital stays right when the markup refuses one of two fixes" {
  expect house.fixed("Hereby prior <!-- a -->order") == "Prior <!-- a -->order"
  expect house.fixed("Hereby item one is") == "Item one is"
  expect house.fixed("Pay.\nHereby + further") == "Pay.\nHereby + extra"
}

test "two fixes never take the same gap or comma" {
  expect house.verdicts("A prior\norder hereby.") == ["decision fix", "padding markup"]
  expect house.fixed("Hereby, too late") == "Too late"
}

test "a removal's reasons rank as sentence end, article, what's left and then markup" {
  expect house.verdicts("It is a and so on.") == ["padding sentence_end"]
  expect house.verdicts("It is a of <!-- a -->course, so") == ["padding article"]
  expect house.verdicts("So, of <!-- a -->course, so") == ["padding fragment"]
  expect house.verdicts("We hereby of <!-- a -->course pay") == ["padding fix", "padding fragment"]
}

test "a phrase whose rule is left out takes a removed phrase's capital as it stands" {
  expect house.fixed("Hereby further pay", only: ["padding"]) == "Further pay"
  expect house.fixed("Hereby our site pays", only: ["padding"]) == "Our site pays"
  expect house.fixed("Hereby further pay", only: ["extra"]) == "Hereby extra pay"
}

test "padding whose rule is left out makes no removal wait, and keeps the line break above it" {
  with_also = House { rules: house_style + "\n[also]\navoid: also\nremove: yes\nsafe: yes" }
  (source, expected) = each(
    ("We also hereby pay", "We also pay"),
    ("Hereby also, we pay", "Also, we pay"),
    ("Form sent hereby\nAlso, we pay", "Form sent\nAlso, we pay"),
  )
  expect with_also.fixed(source, only: ["padding"]) == expected
}

// The rest compares runs with a model of the rules, which works on the words that a letter is typed
// from.
table Word    | text: Str   | takes: Str? | term: Str? | article: Str? | rule: Str? {
  hereby      | "hereby"    | none        | none       | none          | "padding"
  of_course   | "of course" | "an"        | none       | none          | "padding"
  a           | "a"         | "an"        | none       | none          | none
  an          | "an"        | "an"        | none       | none          | none
  ruling      | "ruling"    | "a"         | "decision" | "a"           | "decision"
  further     | "further"   | "a"         | "extra"    | "an"          | "extra"
  overdue     | "overdue"   | "an"        | "unpaid"   | none          | "unpaid"
  per         | "per"       | "a"         | "for a"    | "a"           | "per"
  plain       | "élan"      | none        | none       | none          | none
  amount      | "£40"       | none        | none       | none          | none
  placeholder | `{{ we }}`  | none        | none       | none          | none
}

table Pause | text: Str {
  nothing   | ""
  run_on    | ""
  comma     | ","
  colon     | ":"
  stop      | "."
}

data Token { word: Word, pause: Pause, is_bold: Bool, starts_line: Bool }

// A token as it's typed, with the gap before it.
data Typed { gap: Text, text: Text, pause: Text, is_bold: Bool }

fn capitalized(text: Str) -> Text {
  unicode.upper(text.first_chars(1)) + text[text.first_chars(1).size..]
}

fn starts_sentence(tokens: [Token], index: Size) -> Bool {
  index == 0 or tokens[index - 1].pause is :stop
}

fn as_typed(tokens: [Token]) -> List<Typed> {
  List.filled_by(tokens.size, index => {
    token = tokens[index]
    Typed {
      gap: if index == 0 { "" } else if token.starts_line { "\n" } else { " " },
      text: if starts_sentence(tokens, index) {
        capitalized(token.word.text)
      } else {
        token.word.text
      },
      pause: token.pause.text,
      is_bold: token.is_bold,
    }
  })
}

fn model_fix(tokens: [Token], only: [Text]) -> List<Typed> {
  var words = as_typed(tokens), removed = Set<Int>(), owes_capital = false
  for index, token in tokens {
    is_first = starts_sentence(tokens, index)
    follows_word = index > 0 and tokens[index - 1].pause.text == ""
    follows_article = follows_word and tokens[index - 1].word is :a | :an
    is_named = only.is_empty() or only.any(name => token.word.rule == name)
    suits_next = token.word is not :per
      or (token.pause.text == "" and tokens.get(index + 1)?.word.takes == "a")
    follows_new_a = follows_word and words[index - 1].text.ends_with("or a")
    if is_named
        and token.word.term is some(term)
        and suits_next
        and not (follows_new_a and token.word.article != "a")
        and not (follows_article and token.word.article is none) {
      words[index].text = if is_first { capitalized(term) } else { term }
      if follows_article and token.word.article is some(article) {
        is_capital = words[index - 1].text.starts_with("A")
        words[index - 1].text = if is_capital { capitalized(article) } else { article }
      }
    }

    if owes_capital { words[index].text = capitalized(words[index].text) }
    owes_capital = false
    must_wait = removed.has(index - 1) and words[index - 1].pause == ""
    is_padding = is_named and token.word is :hereby | :of_course
    if not is_padding or follows_article or must_wait { continue }

    leads_on = token.pause.text == "" or (is_first and token.pause is :comma | :colon)
    if leads_on and tokens.get(index + 1) is some(next) {
      if is_first and next.word is :placeholder { continue }
      owes_capital = is_first
      words[index + 1].gap = words[index].gap
      words[index].pause = ""
    } else if not follows_word {
      continue
    }

    removed.add(index)
    words[index] = Typed { ..words[index], gap: "", text: "" }
  }

  words
}

// Emphasis runs on from word to word, but stops at punctuation.
fn source_of(words: [Typed], opener: Str, closer: Str) -> Text {
  var source = "", is_open = false
  for index, word in words {
    source.add(word.gap + if word.is_bold and not is_open { opener } else { "" })
    is_open = word.is_bold and word.pause == "" and words.get(index + 1)?.is_bold == true
    source.add(word.text + (if word.is_bold and not is_open { closer } else { "" }) + word.pause)
  }

  source
}

// Marks each bold character, and expects no emphasis to be empty or to have a space at an edge.
fn spelled_out(source: Str) -> Text {
  var text = ""
  for index, run in source.replace("<b>", "**").replace("</b>", "**").split_text("**") {
    is_bold = index % 2 == 1
    if is_bold { expect not run.is_empty() and run.trim() == run }
    for c in run.chars {
      text.add(if is_bold and not c.is_space() { "^{c}" } else { "{c}" })
    }
  }

  text
}

fn expect_model(tokens: [Token], only: [Text]) {
  (opener, closer) = each(("**", "**"), ("<b>", "</b>"))
  source = source_of(as_typed(tokens), opener, closer)
  expected = model_fix(tokens, only).map(word => {
    word.gap
      + spelled_out(if word.is_bold and word.text != "" { "**{word.text}**" } else { word.text })
      + word.pause
  })

  expect (source, spelled_out(house.fixed(source, only))) == (source, expected.join(""))
}

test "removals, capitals and articles match a model of their rules" (tokens: List<Token>) {
  expect_model(tokens, only: [])
}

test "the named rules alone match that model" (tokens: List<Token>) {
  only: List<Text> =
    each(["padding"], ["decision", "extra"], ["extra", "padding", "unpaid"], ["per"])
  expect_model(tokens, only)
}

// The rest types a phrase with a capital, after all sorts of things that needn't end a sentence.
table Lead    | text: Str        | is_own_word: Bool {
  word        | "Sir"            | true
  bold_word   | "**Sir**"        | true
  amount      | "50%"            | true
  comma       | "Sir,"           | false
  colon       | "Note:"          | false
  dash        | "Note —"         | false
  bracket     | "(it)"           | false
  title       | "Dr."            | false
  link        | "[it](x)"        | false
  placeholder | `{{ it }}`       | false
  scriptlet   | "<%= it %>"      | false
  address     | "gov.uk"         | false
  code        | "`it`"           | false
  law         | "<q>the Act</q>" | false
}

table Filler   | text: Str       | parts_words: Bool {
  space        | " "             | false
  fixed_space  | "&nbsp;"        | false
  emphasis     | "<i></i>"       | false
  span         | "<span>"        | false
  comment      | "<!-- a -->"    | false
  long_comment | "<!-- a\nb -->" | true
  newline      | "\n"            | true
  crlf         | "\r\n"          | true
  forced_break | "<br>"          | true
  link         | `<a href="x">`  | true
  logic        | `{% if a %}`    | true
}

// What follows the phrase, and what becomes of that without a capital and with one.
table Sequel    | text: Str                    | fixed: Str                   | capitalized: Str? {
  word          | "élan"                       | "élan"                       | "Élan"
  bold_word     | "**we**"                     | "**we**"                     | "**We**"
  replaced      | "further"                    | "extra"                      | "Extra"
  article       | "a further"                  | "an extra"                   | "An extra"
  amount        | "£40"                        | "£40"                        | "£40"
  name          | "eVisa"                      | "eVisa"                      | none
  bold_name     | "(**é**Visa)"                | "(**é**Visa)"                | none
  hyphenated    | "e-Visa"                     | "e-Visa"                     | none
  optional      | `e{% if a %}Visa{% endif %}` | `e{% if a %}Visa{% endif %}` | none
  late_capital  | "myGov"                      | "myGov"                      | "MyGov"
  two_words     | "a UK"                       | "a UK"                       | "A UK"
  name_term     | "digital status"             | "eVisa"                      | none
  replaced_name | "iPhone"                     | "phone"                      | "Phone"
  placeholder   | `{{ we }}`                   | `{{ we }}`                   | none
  address       | "gov.uk"                     | "gov.uk"                     | none
  law           | "<q>we</q>"                  | "<q>we</q>"                  | none
}

test "a typed capital passes on in its place, unless the writer's word is directly before it" (
  lead: Lead,
  fillers: [Filler?; 3],
  sequel: Sequel,
) {
  between = fillers.filter_map(filler => filler)
  before = "Dear {lead.text}{between.map(filler => filler.text).join("")}"
  gap = each(" ", "\n")
  follows_word = lead.is_own_word and gap == " " and not between.any(filler => filler.parts_words)

  phrase = each("Hereby", "**OF COURSE**", "Of\ncourse")
  pause = if follows_word { "" } else { each("", ",", ":") }
  source = "{before}{gap}{phrase}{pause} {sequel.text} pay"
  rest: Str? = if follows_word { sequel.fixed } else { sequel.capitalized }
  expected = if rest is some(words) {
    "{before}{gap}{words} pay"
  } else {
    "{before}{gap}{phrase}{pause} {sequel.fixed} pay"
  }

  expect (source, house.fixed(source)) == (source, expected)
}

// Each line starts with a phrase that has a capital, and may end with more padding.
table LineEnd | text: Str {
  word        | ""
  padding     | " hereby"
  bold        | " **hereby**"
  twice       | " hereby of course"
  after_stop  | ". Hereby,"
  after_colon | ": of course"
  own_line    | "\nhereby"
  split       | " of\ncourse"
}

// What's typed around a line break, and after the phrase that follows it.
table Seam   | text: Str                    | closer: Str {
  bare       | "\n"                         | ""
  padded     | " \r\n  "                    | ""
  forced     | "<br>"                       | ""
  bold       | "\n**"                       | "**"
  tag_before | "<i>\n"                      | "</i>"
  tag_in_gap | " <i>\n"                     | "</i>"
  comment    | "\n<!-- a -->"               | ""
  bracket    | "\n("                        | ""
  branch     | "\n\{% if a %}we\{% else %}" | ""
}

data Line { seam: Seam, has_comma: Bool, end: LineEnd }

// Returns how each printed line starts, in the last branch of any logic.
fn line_starts(source: Str) -> List<Text> {
  var bare = source.replace("<br>", "\n")
  for unseen in ["**", "<i>", "</i>", "<!-- a -->", "(", `{% if a %}we{% else %}`] {
    bare = bare.replace(unseen, "")
  }

  bare.lines().filter_map(line => "{try line.words().first()}".trim_chars(ascii_set(".,:")))
}

test "each sentence that starts a line still does, and with a capital" (lines: List<Line>) {
  source = "Sir"
    + lines
      .map(line => {
        "{line.seam.text}Hereby{if line.has_comma { "," } else { "" }}{line.seam.closer} pay"
          + line.end.text
          + if line.seam is :branch { ` {% endif %}` } else { "" }
      })
      .join("")

  starts = line_starts(house.fixed(source)).count(word => word is "Hereby" | "Pay")
  expect (source, starts) == (source, lines.size)
}
