import ./fixing
import ./review { Checker }
import ./selection
import ./style

const house_style = """
  [decision]
  avoid: ruling
  prefer: decision
  safe: yes

  [extra]
  avoid: further
  avoid: FTR
  prefer: extra
  safe: yes

  [unpaid]
  avoid: overdue
  avoid: still due
  prefer: unpaid
  safe: yes

  [per]
  avoid: per
  prefer: for a
  safe: yes

  [each]
  avoid: each and every
  avoid: for each an
  prefer: an
  safe: yes

  [band]
  avoid: lowest band
  prefer: Band A
  safe: yes
  """

fn checker() -> Checker { Checker(style.parse(house_style)) }
fn fixed(source: Str) -> Text { fixing.fix(checker(), markup.read(source)).text }

// Why the last finding is left.
fn obstacle(source: Str) -> Text {
  :blocked(reason) = checker().review(markup.read(source)).last()?.remedy else return "none"
  reason.name
}

test "an article is mended through emphasis, breaks, links, comments and brackets" {
  (before, between, after) = each(
    ("**", "** ", ""),
    ("", " _", "_"),
    ("", "\r\n", ""),
    ("", "<br>", ""),
    ("", "&nbsp;", ""),
    ("[", "](a) ", ""),
    ("", " <!-- a --> ", ""),
    ("(", " (", "))"),
    (`{% if a %}`, " ", `{% endif %}`),
  )
  expect fixed("See {before}an{between}ruling{after}") == "See {before}a{between}decision{after}"
  expect fixed("See {before}a{between}further{after}") == "See {before}an{between}extra{after}"
}

test "an article keeps the writer's capitals" {
  expect fixed("A further. A FURTHER. A Further. A FTR. Or a FURTHER.")
    == "An extra. AN EXTRA. An Extra. An extra. Or an EXTRA."
  expect fixed("An ruling. AN RULING. SEE AN RULING.") == "A decision. A DECISION. SEE A DECISION."
}

test "what only looks like an article is left as it is, and stops no fix" {
  before = each("visa ", "n/a ", "Q&A ", "type-a ", "(a) ", "a: ", "a\n\n", `{{ a }} `, "<< a >> ")
  expect fixed("{before}further, {before}overdue") == "{before}extra, {before}unpaid"
  expect fixed("plan ruling <q>plan</q> ruling") == "plan decision <q>plan</q> decision"
}

test "an article that has to change but can't stops the fix" {
  before = each(
    `"such an" `,
    "[an] ",
    "`an` ",
    "<q>such *an*<!-- a --></q> ",
    `<q>such {% if a %}an{% endif %}</q> `,
    "yes,an ",
    "$an ",
    `a{% if a %}n{% endif %} `,
    `{% if a %}an{% else %}the{% endif %} `,
    `an {# a #}`,
  )
  expect obstacle("{before}ruling") == "article"
}

test "an article that can't change stops no fix that it suits" {
  before = each(`"such a" `, "<q>such a</q> ", "Band A ", `a {% if a %}`)
  expect fixed("{before}ruling") == "{before}decision"
}

test "a capital A is only changed if it starts a sentence in every branch" {
  expect fixed(`Pay. {% if a %}A further{% endif %}`) == `Pay. {% if a %}An extra{% endif %}`
  expect obstacle(each(`{% if a %}Band {% endif %}`, "<q>Band</q> ", "e.g. ") + "A further")
    == "article"
}

test "the article that ends one term isn't left before another that it doesn't suit" {
  expect fixed("per further, per ruling, per overdue")
    == "for a further, for a decision, per unpaid"
}

test "a term's last article is put in before a word that takes it, however that's marked up" {
  next = each(
    " week",
    "\n**Week**",
    " [week](x)",
    " <!-- a -->(week)",
    "<br>kg",
    ` {% if a %}kg{% else %}day{% endif %}`,
  )
  expect fixed("Pay per{next}") == "Pay for a{next}"
  expect fixed("Per week. Each and every item. PER day") == "For a week. An item. FOR A day"
}

test "a term's last article is left if the next word takes the other, has no guess or isn't mine" {
  next = each(
    " item",
    " hour",
    " unit",
    " euro",
    " one",
    " DAY",
    " 7 days",
    " £1",
    " élan",
    "",
    ", week",
    "\n\nweek",
    " <q>week</q>",
    " `week`",
    " gov.uk",
    " [date]",
    ` {{ week }}`,
  )
  expect obstacle("Pay per{next}") == "article_after"
  expect obstacle("Pay each and every {each("week", `e{% if a %}uro{% endif %}`, `o{{ a }}`)}")
    == "article_after"
}

test "the next word makes no difference if the phrase has the same article, or the A is a capital" {
  expect fixed("For each an hour. The lowest band is") == "An hour. The Band A is"
}

test "the article after a term is the reason just after the one before it" {
  expect obstacle(`"such an" per item`) == "article"
  expect obstacle("each <!-- a -->and every week") == "article_after"
}

test "a rule that's left out neither brings an article nor changes one" {
  house = style.parse(house_style)
  only_extra = Checker(house, selection.of(house, ["extra"]))
  expect fixing.fix(only_extra, markup.read("per further, an ruling, a further")).text
    == "per extra, an ruling, an extra"
}

test "the article is the last reason given, but for the markup" {
  expect obstacle("an overdue-bill") == "joined"
  expect obstacle("an still <!-- a -->due") == "article"
  expect obstacle("the still <!-- a -->due") == "markup"
}
