// Compares whole runs with a model of SPEC.md. The model works on a list of words, from which the
// letter is typed, so it never has to read markup.
import random
import unicode
import ./prose
import ./selection
import ./style

table Word    | text: Str {
  prior       | "prior"
  to          | "to"
  date        | "date"
  notice      | "notice"
  other       | "café"
  law         | "<q>prior to</q>"
  placeholder | `{{ prior to }}`
  link        | "[see](prior)"
  address     | "https://a.org/prior"
}

// Phrases are drawn whole too, so that they often occur and overlap.
type Words = one(Word) | prior_to | prior_to_date | prior_notice | date_prior | date_to

table Bold | opener: Str | closer: Str {
  plain    | ""          | ""
  stars    | "**"        | "**"
  tag      | "<b>"       | "</b>"
}

table Italic | mark: Str {
  plain      | ""
  star       | "*"
  underscore | "_"
}

// `is_excepted` puts the word in a passage where the rule prior-to is off.
data Look { bold: Bold, italic: Italic, starts_line: Bool, is_excepted: Bool }

table Rule     | phrase: Str    | term: Str    | is_safe: Bool {
  prior        | "prior"        | "earlier"    | true
  prior_to     | "prior to"     | "before"     | true
  prior_notice | "prior notice" | "warning"    | false
  to_date      | "to date"      | "so far"     | true
  // These two only match what's already right.
  date_prior   | "date prior"   | "date prior" | true
  date_to      | "date to"      | "date to"    | false
}

data Hit { rule: Rule, first: Size, end: Size }

fn model_checker(only: [Rule] = []) -> Checker {
  house = style.parse(
    Rule.all
      .map(rule => {
        safe = if rule.is_safe { "yes" } else { "no" }
        "[{rule.name}]\navoid: {rule.phrase}\nprefer: {rule.term}\nsafe: {safe}\n"
      })
      .join("")
  )

  Checker(house, selection.of(house, only.map(rule => "{rule.name}")))
}

fn Words.list(self) -> List<Word> {
  match self {
    :one(word) => [word]
    :prior_to => [:prior, :to]
    :prior_to_date => [:prior, :to, :date]
    :prior_notice => [:prior, :notice]
    :date_prior => [:date, :prior]
    :date_to => [:date, :to]
  }
}

const bare = Look { bold: :plain, italic: :plain, starts_line: false, is_excepted: false }

// Returns the letter, and where each word starts in it.
fn type_letter(words: [Word], looks: [Look]) -> (Text, List<Size>) {
  var source = "Dear", starts = List<Size>()
  for index in 0..=words.size {
    last = looks.get(index - 1) else bare
    next = looks.get(index) else bare
    is_new_bold = last.bold != next.bold
    is_new_italic = is_new_bold or last.italic != next.italic
    if is_new_italic { source.add(last.italic.mark) }
    if is_new_bold { source.add(last.bold.closer) }
    if last.is_excepted != next.is_excepted {
      source.add(" <!-- style-{if next.is_excepted { "off" } else { "on" }} prior_to -->")
    }

    source.add(if next.starts_line { "\n" } else { " " })
    if is_new_bold { source.add(next.bold.opener) }
    if is_new_italic { source.add(next.italic.mark) }
    starts.push(source.size)
    source.add(words.get(index)?.text else "Yours")
  }

  (source, starts)
}

fn hits_in(words: [Word]) -> List<Hit> {
  var hits = List<Hit>()
  for first in 0..words.size {
    for end in first + 1..=words.size {
      text = words[first..end].map(word => word.text).join(" ")
      for rule in Rule.all {
        if text == rule.phrase { hits.push(Hit { rule, first, end }) }
      }
    }
  }

  hits
}

fn Hit.rank(self) -> (Int, Int) { (@rule.phrase.size, -@first) }

// A match that's spelled right has nothing to mend, and nor has one that's inside it.
fn Hit.is_sound(self, hits: [Hit]) -> Bool {
  hits.any(
    right => right.rule.phrase == right.rule.term and right.first <= @first and @end <= right.end
  )
}

// Numbers the excepted passages from 0, and returns those that hold no whole "prior to".
fn unused_passages(looks: [Look], hits: [Hit]) -> List<Int> {
  var unused = List<Int>(), number = 0, first = 0
  for run in looks.chunks_by(look => look.is_excepted) {
    end = first + run.size
    if run[0].is_excepted {
      is_used = hits.any(hit => hit.rule is :prior_to and first <= hit.first and hit.end <= end)
      if not is_used { unused.push(number) }
      number += 1
    }

    first = end
  }

  unused
}

// Returns the text without its emphasis, and expects each mark to be closed in turn.
fn without_emphasis(source: Str) -> Text {
  var open = List<u8>(), words = List<Text>()
  marks = ascii_set("*_^$")
  for token in source.replace("<b>", "^").replace("</b>", "$").words() {
    word = token.trim_chars(marks)
    expect not word.is_empty()
    start = token.skip(0, marks)
    open.extend(token[..start])
    for closer in token[start + word.size..].bytes {
      expect open.pop() == if closer == '$' { '^' } else { closer }
    }

    words.push(word)
  }

  expect open.is_empty()
  words.join(" ")
}

fn expect_model(words: [Word], looks: [Look], only: [Rule] = []) {
  (source, starts) = type_letter(words, looks)
  hits = hits_in(words)
  reported = hits.filter(hit => {
    is_excused = hit.rule is :prior_to and looks[hit.first..hit.end].all(look => look.is_excepted)
    not is_excused and not hit.is_sound(hits) and (only.is_empty() or only.has(hit.rule))
  })

  letter = markup.read(source)
  marks = source.find_all_bytes("<!-- style-off")
  expect model_checker(only).review(letter).map(finding => "{finding.at} {finding.label}")
    == unused_passages(looks, hits).map(number => "{marks[number]} unused exception")
      + reported.map(hit => "{starts[hit.first]} {hit.rule.name}")

  var expected = words.map(word => word.text)
  for hit in reverse reported {
    is_beaten = hits.any(
      rival => rival.first < hit.end and hit.first < rival.end and rival.rank() > hit.rank()
    )
    has_mark_inside = looks[hit.first].is_excepted != looks[hit.end - 1].is_excepted
    if hit.rule.is_safe and not is_beaten and not has_mark_inside {
      expected.remove_range(hit.first, hit.end)
      expected.insert(hit.first, hit.rule.term)
    }
  }

  fixed = without_emphasis(fix(model_checker(only), letter).text)
  expect fixed.count("<!--") == source.count("<!--")
  expect fixed
      .replace(" <!-- style-off prior_to -->", "")
      .replace(" <!-- style-on prior_to -->", "")
    == (["Dear"] + expected + ["Yours"]).join(" ")
}

test "findings and fixes match a model of the spec" (drawn: List<Words>, palette: [Look; 7]) {
  words = drawn.flat_map(some_words => some_words.list())
  expect_model(words, List.filled_by(words.size, index => palette[index % palette.size]))
}

test "the named rules alone match that model" (
  drawn: List<Words>,
  palette: [Look; 7],
  only: [Rule; 2],
) {
  words = drawn.flat_map(some_words => some_words.list())
  expect_model(words, List.filled_by(words.size, index => palette[index % palette.size]), only)
}

test "a phrase is fixed under every arrangement of emphasis and breaks" {
  looks = List.filled_by(4, index => Look {
    ..bare,
    bold: each(Bold.plain, Bold.stars),
    italic: each(Italic.plain, Italic.star),
    starts_line: index >= 2 and each(false, true),
  })

  expect_model([:other, :prior, :to, :placeholder], looks)
}

// Parted by commas.
const fragments =
  "prior,to,date, prior , to , prior to ,é, , ,\n,\r\n,  \n,\n\n,*,**,_,<b>,</b>,<br>,"
    + `<q>to date</q>,{prior},{% a %},[,](prior),]:,> ,- ,|,<!-- -->,&nbsp;,\,",(,),.,<,>,---,-|-,<%,%>,<<,>>`

fn protected_texts(source: Str) -> List<Text> {
  letter = markup.read(source)
  letter.pieces.items
    .filter(
      piece => piece.kind is :law
        | :placeholder
        | :logic(_)
        | :unknown_tag
        | :link_target
        | :address
    )
    .map(piece => "{letter.text_of(piece.span)}")
}

test "any jumble of markup can be fixed, and what's protected stays so" (picks: List<u8>) {
  choices = fragments.split_text(",")
  source = picks.map(pick => choices[Int(pick) % choices.size]).join("")
  expect protected_texts(fix(model_checker(), markup.read(source)).text) == protected_texts(source)
}

test "any jumble can have its padding removed, and a reader loses no more" (seed: u32) {
  checker = Checker(style.parse("[a]\navoid: prior to\navoid: date\nremove: yes\nsafe: yes"))
  choices = (fragments + ",Date ,Prior to , date, é ,:, a ,. ").split_text(",") + [","]
  var rng = random.new(seed)
  for _ in 0..30 {
    source = List.filled_by(12, _ => choices[rng.below(choices.size)]).join("")
    fixed = fix(checker, markup.read(source))
    expect (source, protected_texts(fixed.text)) == (source, protected_texts(source))
    expect (source, without_padding(printed(fixed.text)))
      == (source, without_padding(printed(source)))
  }
}

// Leaves out capitals, and the characters that a removal may take.
fn without_padding(page: [Printed]) -> List<Printed> {
  page
    .map(one => Printed { ..one, char: unicode.lower_char(one.char) })
    .filter(one => not "prior to date,:".char_list().has(one.char))
}

// Unlike the tests above, this one doesn't ask the reader what's protected.
test "each kind of law, placeholder and address is spared, wherever it stands" {
  spared = each(
    "<q>a prior to b</q>",
    "<Q lang='en'>a <q>b</q> *prior* to c</Q>",
    "<cite>a prior to b</cite>",
    "<blockquote>a prior to b</blockquote>",
    `{{ a | prior to "}" prior }}`,
    `{% if prior %}`,
    `[a](prior "a prior to b")`,
    "![a](<a prior to b>)",
    "[a][prior to]",
    `<a href="a prior to b">c</a>`,
    "<https://a.org/prior>",
    "https://a.org/a?b=prior",
    "prior@a.org",
  )
  (before, after) = each(
    ("", ""),
    ("# ", "\nb"),
    ("a\r\n  1. ", "\r\n  2. b"),
    ("| a | ", " | b |"),
    ("**_", "_**"),
    ("<p>(", ")</p>"),
    (`{% if a %}`, `{% endif %}`),
    ("> prior to\n\n", "\n> a\nprior to"),
  )
  definition = "\n\n[prior to]: prior"
  source = "{before}prior to {spared} prior to{after}{definition}"
  expect fix(model_checker(), markup.read(source)).text
    == "{before}before {spared} before{after}{definition}"
}

test "no punctuation in an address's query lays the rest of it open to a fix" {
  source = "See https://a.org/?a=b{each("!#$%&'()*+,-./:;=?@[]^_|~".char_list())}prior now"
  expect fix(model_checker(), markup.read(source)).text == source
}

table Mark    | text: Str {
  full_stop   | "."
  exclamation | "!"
  question    | "?"
}

// What's typed around a word and its mark.
table Wrapping | opener: Str | closer: Str {
  bare         | ""          | ""
  emphasis     | "**"        | "**"
  tag          | "<i>"       | "</i>"
  brackets     | "("         | ")"
  link         | "["         | "](x)"
  comment      | ""          | "<!-- x -->"
  logic        | `{% if %}`  | `{% end %}`
  footnote     | ""          | `\*`
  dagger       | "("         | ")†"
  superscript  | ""          | "¹"
  several      | "(*"        | "*<!-- x -->)"
}

// What follows a mark, and whether the mark then ends a sentence.
table Sequel  | text: Str                  | is_new_sentence: Bool {
  capital     | " We"                      | true
  next_line   | "\nWe"                     | true
  dash        | "—We"                      | true
  amount      | " £2"                      | true
  placeholder | ` {{ we }}`                | true
  paragraph   | "\n\nwe"                   | true
  heading     | "\n# we"                   | true
  list_item   | "\n- we"                   | true
  table_cell  | " | we\n-|-\n"             | true
  new_law     | " <cite>The Act</cite> we" | true
  more_law    | " <q>as due</q> we"        | false
  small       | " we"                      | false
  comma       | ", We"                     | false
  second_mark | ". We"                     | false
}

data Passage { mark: Mark, wrapping: Wrapping, sequel: Sequel }

// Logic parts words as a space does, so punctuation beyond it doesn't hide the mark.
fn Passage.ends_sentence(self) -> Bool {
  @sequel.is_new_sentence or (@wrapping is :logic and @sequel is :comma | :second_mark)
}

fn Passage.ending(self) -> Text { "{@mark.text}{@wrapping.closer}{@sequel.text} pay " }

fn Passage.typed(self, phrase: Str) -> Text {
  "{@wrapping.opener}{phrase}{@wrapping.closer}{@sequel.text} pay "
}

// Fixes a letter in which each passage has "bills" before its mark, and returns the new passages.
fn fix_passages(passages: [Passage], avoided: [Text], term: Str) -> List<Text> {
  settings = avoided.map(phrase => "avoid: {phrase}\n").join("")
  checker = Checker(style.parse("[bills]\n{settings}prefer: {term}\nsafe: yes"))
  source = passages.map(passage => "send " + passage.typed("bills{passage.mark.text}")).join("")
  fix(checker, markup.read(source)).text.split_text("send ")[1..].map(text => "{text}")
}

test "whatever the phrase and the term, each sentence keeps its mark" (passages: List<Passage>) {
  rest = each("", ")", " we", ") we", "—we", " £2")
  avoided = Mark.all.map(mark => "bills{mark.text}{rest}")
  fixed = fix_passages(passages, avoided, each("papers", "papers.", "papers?", "p. and q"))
  for index, passage in passages {
    // A bracket that's part of the phrase may go with it.
    if passage.ends_sentence() {
      expect fixed[index].replace(")", "").ends_with(passage.ending().replace(")", ""))
    }
  }
}

test "a phrase is fixed unless its sentence would lose its mark" (
  passages: List<Passage>,
  term_mark: Mark?,
) {
  term = "papers{term_mark?.text else ""}"
  expect fix_passages(passages, Mark.all.map(mark => "bills{mark.text}"), term)
    == passages.map(passage => {
      is_left = passage.ends_sentence() and term_mark != passage.mark
      passage.typed(if is_left { "bills{passage.mark.text}" } else { term })
    })
}

// A character as it's printed. Its setting names its emphasis, and any address or law that it's in.
data Printed { char: Char, setting: List<Text> }

fn printed(source: Str) -> List<Printed> {
  letter = markup.read(source)
  var page = List<Printed>()
  for glyph in prose.glyphs_of(letter) {
    var setting = List<Text>()
    for piece in letter.pieces.items.filter(piece => piece.span.end <= glyph.span.start) {
      if piece.kind is :opens(emphasis) { setting.push("{emphasis}") }
      if piece.kind is :closes(emphasis) and setting.find("{emphasis}") is some(at) {
        setting.remove(at)
      }
    }

    setting.sort()
    match glyph.face {
      :char(' ') => page.push(Printed { char: ' ', setting: [] })
      :char(char) => page.push(Printed { char, setting })
      else => for char in letter.text_of(glyph.span).chars {
        page.push(Printed { char, setting: setting + ["{glyph.face}"] })
      }
    }
  }

  page
}

fn wording_of(page: [Printed]) -> Text { page.map(one => "{one.char}").join("") }

// Parted by commas. Marks are repeated so that they often pair.
const near_phrase = "*,*,*,**,**,_,_,~~,<b>,</b>,<i>,</i>"

const further_off =
  near_phrase + ", , , ,é,é, *é, **é,é* ,é** ,\n,<br>,—,…,(,),;,/é,/a,a.org,&nbsp;,\{a},<q>a</q>"

fn jumble(edit rng: random.Rng, choices: Str, most: Int) -> Text {
  parts = choices.split_text(",")
  var text = ""
  for _ in 0..rng.below(most + 1) { text.add(parts[rng.below(parts.size)]) }
  text
}

test "a reader sees the term in the phrase's place, and all else as it was" (seed: u32) {
  var rng = random.new(seed)
  for term in ["before", "ahead of", "gov.uk", "S&LT", "(by)", "by ("].flat_map(one => [one; 10]) {
    checker = Checker(style.parse("[a]\navoid: prior to\nprefer: {term}\nsafe: yes"))
    var source = jumble(edit rng, further_off, 4) + "prior" + jumble(edit rng, near_phrase, 1)
    source.add([" ", " ", "\n", "<br>"][rng.below(4)] + jumble(edit rng, near_phrase, 1))
    source.add("to" + jumble(edit rng, further_off, 4))

    fixed = fix(checker, markup.read(source))
    if fixed.changes.is_empty() {
      expect fixed.text == source
      continue
    }

    (before, after) = (printed(source), printed(fixed.text))
    (lead, some(rest)) = wording_of(before).cut_text("prior to") else panic("it was fixed")
    expect (source, wording_of(after)) == (source, "{lead}{term}{rest}")
    expect (source, after.first_items(lead.char_count()), after.last_items(rest.char_count()))
      == (source, before.first_items(lead.char_count()), before.last_items(rest.char_count()))
  }
}
