import ./trials { House }

const house_style = """
  [decision]
  avoid: ruling
  prefer: decision
  safe: yes

  [extra]
  avoid: further
  avoid: FTR
  prefer: extra
  safe: yes

  [unpaid]
  avoid: overdue
  avoid: still due
  prefer: unpaid
  safe: yes

  [per]
  avoid: per
  prefer: for a
  safe: yes

  [each]
  avoid: each and every
  avoid: for each an
  prefer: an
  safe: yes

  [band]
  avoid: lowest band
  prefer: Band A
  safe: yes
  """

const house = House { rules: house_style }

test "an article is mended through emphasis, breaks, links, comments and brackets" {
  (before, between, after) = each(
    ("**", "** ", ""),
    ("", " _", "_"),
    ("", "\r\n", ""),
    ("", "<br>", ""),
    ("", "&nbsp;", ""),
    ("[", "](a) ", ""),
    ("", " <!-- a --> ", ""),
    ("(", " (", "))"),
    (`{% if a %}`, " ", `{% endif %}`),
  )
  expect house.fixed("See {before}an{between}ruling{after}")
    == "See {before}a{between}decision{after}"
  expect house.fixed("See {before}a{between}further{after}")
    == "See {before}an{between}extra{after}"
}

test "an article keeps the writer's capitals" {
  expect house.fixed("A further. A FURTHER. A Further. A FTR. Or a FURTHER.")
    == "An extra. AN EXTRA. An Extra. An extra. Or an EXTRA."
  expect house.fixed("An ruling. AN RULING. SEE AN RULING.")
    == "A decision. A DECISION. SEE A DECISION."
}

test "what only looks like an article is left as it is, and stops no fix" {
  before = each("visa ", "n/a ", "Q&A ", "type-a ", "(a) ", "a: ", "a\n\n", `{{ a }} `, "<< a >> ")
  expect house.fixed("{before}further, {before}overdue") == "{before}extra, {before}unpaid"
  expect house.fixed("plan ruling <q>plan</q> ruling") == "plan decision <q>plan</q> decision"
}

test "an article that has to change but can't stops the fix" {
  before = each(
    `"such an" `,
    "[an] ",
    "`an` ",
    "<q>such *an*<!-- a --></q> ",
    `<q>such {% if a %}an{% endif %}</q> `,
    "yes,an ",
    "$an ",
    `a{% if a %}n{% endif %} `,
    `{% if a %}an{% else %}the{% endif %} `,
    `an {# a #}`,
  )
  expect house.verdicts("{before}ruling") == ["decision article"]
}

test "an article that can't change stops no fix that it suits" {
  before = each(`"such a" `, "<q>such a</q> ", "Band A ", `a {% if a %}`)
  expect house.fixed("{before}ruling") == "{before}decision"
}

test "a capital A is only changed if it starts a sentence in every branch" {
  expect house.fixed(`Pay. {% if a %}A further{% endif %}`) == `Pay. {% if a %}An extra{% endif %}`
  expect house.verdicts(each(`{% if a %}Band {% endif %}`, "<q>Band</q> ", "e.g. ") + "A further")
    == ["extra article"]
}

test "the article that ends one term isn't left before another that it doesn't suit" {
  expect house.fixed("per further, per ruling, per overdue")
    == "for a further, for a decision, per unpaid"
}

test "a term's last article is put in before a word that takes it, however that's marked up" {
  next = each(
    " week",
    "\n**Week**",
    " [week](x)",
    " <!-- a -->(week)",
    "<br>kg",
    ` {% if a %}kg{% else %}day{% endif %}`,
  )
  expect house.fixed("Pay per{next}") == "Pay for a{next}"
  expect house.fixed("Per week. Each and every item. PER day") == "For a week. An item. FOR A day"
}

test "a term's last article is left if the next word takes the other, has no guess or isn't mine" {
  next = each(
    " item",
    " hour",
    " unit",
    " euro",
    " one",
    " DAY",
    " 7 days",
    " £1",
    " élan",
    "",
    ", week",
    "\n\nweek",
    " <q>week</q>",
    " `week`",
    " gov.uk",
    " [date]",
    ` {{ week }}`,
  )
  expect house.verdicts("Pay per{next}") == ["per article_after"]
  expect house.verdicts(
    "Pay each and every {each("week", `e{% if a %}uro{% endif %}`, `o{{ a }}`)}"
  ) == ["each article_after"]
}

test "the next word makes no difference if the phrase has the same article, or the A is a capital" {
  expect house.fixed("For each an hour. The lowest band is") == "An hour. The Band A is"
}

test "the article after a term is the reason just after the one before it" {
  expect house.verdicts(`"such an" per item`) == ["per article"]
  expect house.verdicts("each <!-- a -->and every week") == ["each article_after"]
}

test "a rule that's left out neither brings an article nor changes one" {
  expect house.fixed("per further, an ruling, a further", only: ["extra"])
    == "per extra, an ruling, an extra"
}

test "the article before a term ranks after a join, and before the markup" {
  expect house.verdicts("an overdue-bill") == ["unpaid joined"]
  expect house.verdicts("an still <!-- a -->due") == ["unpaid article"]
  expect house.verdicts("the still <!-- a -->due") == ["unpaid markup"]
}
