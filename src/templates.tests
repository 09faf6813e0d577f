// A template stands for every letter that it can be filled in to. These tests fill it in each way,
// and expect the checker to treat the template as it would all of those letters.
import random
import ./fixing
import ./markup/markup
import ./review { Checker }
import ./style

table Dialect | opener: Str    | alternative: Str | otherwise: Str | closer: Str {
  jinja       | `{% if a %}`   | `{% elif b %}`   | `{% else %}`   | `{% endif %}`
  liquid      | `{%unless a%}` | `{%elsif b%}`    | `{%else%}`     | `{%endunless%}`
  handlebars  | `{{#if a}}`    | `{{else if b}}`  | `{{else}}`     | `{{/if}}`
}

data Template { typed: Text, letters: List<Text> }

fn plain(text: Str) -> Template { Template { typed: text, letters: [text] } }

fn Template.then(self, next: Template) -> Template {
  letters = @letters.flat_map(first => next.letters.map(second => first + second))
  Template { typed: @typed + next.typed, letters: Set.of(letters).keys() }
}

type Typist { rng: random.Rng, dialect: Dialect, fragments: List<Text> }

// Draws text with conditions in it, and puts the phrase somewhere in that.
fn Typist.draw(edit self, phrase: Str, depth: Int) -> Template {
  if depth == 0 { return plain(phrase) }
  if @rng.below(2) == 0 { return @draw_condition(phrase, depth - 1) }
  before = @draw_filler(depth - 1)
  middle = @draw(phrase, depth - 1)
  before.then(middle).then(@draw_filler(depth - 1))
}

fn Typist.draw_filler(edit self, depth: Int) -> Template {
  pick = @rng.below(@fragments.size)
  @draw(@fragments[pick], depth)
}

fn Typist.draw_condition(edit self, phrase: Str, depth: Int) -> Template {
  var tags: List<Text> = [@dialect.opener], typed = "", letters = List<Text>()
  if @rng.below(3) == 0 { tags.push(@dialect.alternative) }
  if @rng.below(2) == 0 { tags.push(@dialect.otherwise) } else { letters.push("") }

  chosen = @rng.below(tags.size)
  for index, tag in tags {
    branch = if index == chosen { @draw(phrase, depth) } else { @draw_filler(depth) }
    typed.add(tag + branch.typed)
    letters.extend(branch.letters)
  }

  Template { typed: typed + @dialect.closer, letters }
}

// The fragments are parted by commas.
fn expect_fixed_as_filled_in(seed: u32, dialect: Dialect, phrase: Str, fragments: Str) {
  checker = Checker(style.parse("[a]\navoid: {phrase}\nprefer: zzz\nsafe: yes"))
  choices = fragments.split_text(",").map(text => "{text}")
  var typist = Typist { rng: random.new(seed), dialect, fragments: choices }
  for _ in 0..10 {
    template = typist.draw(phrase, depth: 3)
    letters = template.letters.filter(letter => letter.contains(phrase))
    expect (template.typed, is_fixed(checker, template.typed))
      == (template.typed, letters.all(letter => is_fixed(checker, letter)))
  }
}

fn is_fixed(checker: Checker, source: Str) -> Bool {
  fixing.fix(checker, markup.read(source)).text != source
}

test "a phrase is fixed just if it stands alone in every letter" (seed: u32, dialect: Dialect) {
  fragments = ` , , ,a , a,s,(,),/, https://a.org/,@a.org ,{{ a }}`
  expect_fixed_as_filled_in(seed, dialect, "UC", fragments)
}

test "a phrase is fixed just if no letter makes it a possessive" (seed: u32, dialect: Dialect) {
  checker = Checker(style.parse("[a]\navoid: claimants\navoid: child\nprefer: zzz\nsafe: yes"))
  phrase = each("claimants", "CLAIMANTS", "**claimants**", "child")
  apostrophe = each("'", "’", "&rsquo;", "<!-- a -->’")
  choices: List<Text> = ["{apostrophe} ", "{apostrophe}s ", " ", ". ", ") "]
  var typist = Typist { rng: random.new(seed), dialect, fragments: choices }
  for _ in 0..5 {
    rest = typist.draw_filler(depth: 3)
    possessive = if phrase == "child" { "{apostrophe}s" } else { apostrophe }
    source = "Our {phrase}{rest.typed}"
    is_possessive = rest.letters.any(letter => letter.starts_with(possessive))
    expect (source, is_fixed(checker, source)) == (source, not is_possessive)
  }
}

test "a term's last article is put in just if it suits every letter" (seed: u32, dialect: Dialect) {
  checker = Checker(style.parse("[a]\navoid: per\nprefer: for {each("a", "an")}\nsafe: yes"))
  suited = if checker.house.wordings[0].preferred == "for a" { "week" } else { "item" }
  choices: List<Text> = [
    " ",
    " week ",
    " item ",
    " (week) ",
    " *item* ",
    " hour ",
    ". ",
    ` {{ a }} `,
  ]
  var typist = Typist { rng: random.new(seed), dialect, fragments: choices }
  for _ in 0..10 {
    template = plain("Pay per").then(typist.draw_filler(depth: 2)).then(plain(" {suited}"))
    suits_all = template.letters.all(letter => {
      letter.words().get(1) == "per"
        and letter.words().get(2)?.trim_chars(ascii_set("(*)")) == suited
    })

    expect (template.typed, is_fixed(checker, template.typed)) == (template.typed, suits_all)
  }
}

test "a dot is fixed just if it ends a sentence in no letter" (seed: u32, dialect: Dialect) {
  fragments = " , we , we , We , 5 , (we) ,\n\n, <q>we</q> , <q>We</q> "
  expect_fixed_as_filled_in(seed, dialect, each("etc.", "no."), fragments)
}

test "words that any letter prints in quotation marks aren't fixed" (seed: u32, dialect: Dialect) {
  checker = Checker(style.parse("[a]\navoid: UC\nprefer: zzz\nsafe: yes"))
  (open, close) = each((`"`, `"`), ("'", "'"), ("“", "”"), ("‘", "’"), ("[", "]"))
  choices = "O,C, O, Oa,;O(,\n\nO,aC,sC ,.C ,C ,a,s,(,., , a ,\n\n".split_text(",")
    .map(text => text.replace("O", open).replace("C", close))
  var typist = Typist { rng: random.new(seed), dialect, fragments: choices }
  for _ in 0..10 {
    template = typist.draw_filler(1).then(typist.draw(" UC ", depth: 3)).then(typist.draw_filler(1))
    if not is_fixed(checker, template.typed) { continue }
    quoted = template.letters.first_where(one => {
      checker.review(markup.read(one)).any(finding => finding.remedy is :blocked(:enclosed))
    })

    expect (template.typed, quoted) == (template.typed, none)
  }
}

test "a quotation may open or close in each branch, and the words around it are fixed" (
  dialect: Dialect,
) {
  checker = Checker(style.parse("[a]\navoid: UC\nprefer: Zzz\nsafe: yes"))
  (open, close) = each((`"`, `"`), ("'", "'"), ("“", "”"), ("‘", "’"))
  gap = each(" ", "\n\n", "\n- ")
  tags: List<Text> = [dialect.opener, dialect.alternative, dialect.otherwise]
  (first, last) = ("{gap}{open}a UC b", "{gap}a UC b.{close}")
  (opening, closing) = (
    each(first, tags.map(tag => tag + first).join("") + dialect.closer),
    each(last, tags.map(tag => tag + last).join("") + dialect.closer),
  )
  expect fixing.fix(checker, markup.read("UC is{opening}{closing}{gap}UC is")).text
    == "Zzz is{opening}{closing}{gap}Zzz is"
}

table Block       | text: Str {
  prose           | "send bills etc."
  bullet          | "- bills etc."
  numbered        | " 1. bills etc."
  heading         | "## bills etc."
  quote           | "> bills etc. here\n"
  quoted_item     | "* > bills etc. here\n"
  link_definition | "[a]: bills"
}

// Types `lead` before each block, and returns each finding's message and whether it's to be fixed.
fn verdicts(lead: Str, blocks: [Block]) -> List<(Text, Bool)> {
  house = style.parse("[a]\navoid: etc.\navoid: bills\nprefer: zzz\nsafe: yes\n[b]\nmax words: 1")
  source = blocks.map(block => "{lead}{block.text}\n").join("")
  findings = Checker(house).review(markup.read(source))
  findings.map(finding => (finding.message, finding.remedy is :fix(_)))
}

test "what prints nothing at the start of a line changes no finding" (blocks: List<Block>) {
  expected = verdicts("", blocks)
  silent = each(`{% if a %}`, `{{#if b}} {{/if}}`, `{# a #}`, "<!-- a -->")
  expect verdicts(silent, blocks) == expected

  // These tags make each line optional, so more of the dots may end a sentence.
  expect verdicts(`{{/if}} {{#if b}}`, blocks).map(one => one.0) == expected.map(one => one.0)
}

// Counts without the checker's reader. In CommonMark, a paragraph ends at a blank line, and before
// a line that starts with a comment, a block's tag or a list's marker.
fn paragraph_breaks(template: Str) -> Int {
  starts = ["<!--", "<div", "</p", "<pre", "<section", "- "]
  filled = template.replace(`{% a %}`, "")
  filled.lines().count(line => line.is_blank() or starts.any(one => line.trim().starts_with(one)))
}

test "a fix never parts a paragraph, whatever follows its phrase" {
  choices = [`{% a %}`, "<!-- a -->", "<div>", "</p>", "<pre>a</pre>", "<section>", "- ", "\n", "a"]
  source = "Reply prior\nto {each(choices)}{each(choices)} May"
  checker = Checker(style.parse("[a]\navoid: prior to\nprefer: before\nsafe: yes"))
  fixed = fixing.fix(checker, markup.read(source)).text
  expect fixed.starts_with("Reply before")
  expect paragraph_breaks(fixed) == paragraph_breaks(source)
}

// None of these has a capital that the writer added.
table Opening | phrase: Str {
  ordinal     | "1st"
  number      | "24/7"
  amount      | "£5 note"
  initials    | "DOB"
  bracketed   | "(DOB)"
}

test "a term gets a capital just if it starts a sentence in some letter" (
  seed: u32,
  dialect: Dialect,
  opening: Opening,
) {
  checker = Checker(style.parse("[a]\navoid: {opening.phrase}\nprefer: zzz\nsafe: yes"))
  choices: List<Text> = [" ", " we ", " bills etc. ", " Why? ", " we pay.) ", " Jan; ", " e.g. "]
  var typist = Typist { rng: random.new(seed), dialect, fragments: choices }
  for _ in 0..10 {
    template = typist.draw(" {opening.phrase} we ", depth: 3)
    starts = template.letters.any(letter => {
      (before, some(_)) = letter.cut_text(opening.phrase) else return false
      before.words().last() is none | some("etc." | "Why?" | "pay.)")
    })

    fixed = fixing.fix(checker, markup.read(template.typed)).text
    expect fixed == template.typed.replace(opening.phrase, if starts { "Zzz" } else { "zzz" })
  }
}

// Fills in a template that's typed in Jinja. Each condition takes the branch that's drawn for it.
fn filled_in(template: Str, seed: Int) -> Text {
  var rng = random.new(seed), letter = "", open = List<(Bool, Bool)>()
  for index, run in template.split_text(`{% `) {
    (tag, words) = run.cut_text(` %}`)
    if index > 0 {
      if tag == "if a" { open.push((false, false)) }
      (_, was_taken) = open.pop() else panic("its conditions nest")
      is_taken = (rng.below(2) == 0 or tag == "else") and not was_taken
      if tag != "endif" { open.push((is_taken, was_taken or is_taken)) }
    }

    if open.all(branch => branch.0) { letter.add(words else tag) }
  }

  letter
}

fn sentence_initials(letter: Str) -> List<Bool> {
  letter.split('.').map(sentence => sentence.trim().get(0) is some('A'..='Z'))
}

test "no letter that a fixed template prints has a wrong article, or has lost a capital" (
  seed: u32,
) {
  checker = Checker(style.parse("""
    [padding]
    avoid: very
    remove: yes
    safe: yes
    [decision]
    avoid: ruling
    prefer: decision
    safe: yes
    [extra]
    avoid: further
    prefer: extra
    safe: yes
    """))

  choices = ` , a , an , very , very very , we , ruling , a further , an ruling , we. Very , we. A , <q>an</q> , {{ we }} `.split_text(
    ","
  ).map(text => "{text}")
  var typist = Typist { rng: random.new(seed), dialect: :jinja, fragments: choices }
  for _ in 0..10 {
    phrase = [" ruling we", " further we", " very we", " we. Very further"][typist.rng.below(4)]
    template = "We" + typist.draw(phrase, depth: 3).typed + " we"
    fixed = fixing.fix(checker, markup.read(template)).text
    for draw in 0..8 {
      (before, after) = (filled_in(template, draw), filled_in(fixed, draw))
      words = after.lower_ascii().replace("<q>an</q>", "an").words().list().join(" ")
      expect (template, words.contains(" an decision"), words.contains(" a extra"))
        == (template, false, false)
      expect (template, sentence_initials(after)) == (template, sentence_initials(before))
    }
  }
}
