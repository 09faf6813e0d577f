import ./markup/markup

fn messages(rule: Str, source: Str) -> List<Text> {
  house = style.parse("[rule]\n{rule}")
  glyphs = prose.glyphs_of(markup.read(source))
  split = sentences.split(glyphs)
  wordings =
    of_wording(house.wordings, phrases.Index(house.wordings).find(glyphs), glyphs, split.is_start)
  lengths = house.limits.flat_map(limit => of_limit(limit, glyphs, split.sentences))
  (wordings.map(wording => wording.breach) + lengths).map(
    breach => "{breach.span.start}: {breach.message}"
  )
}

test "a discouraged phrase is reported with the rule's note" {
  expect messages("avoid: hereby\nnote: leave it out", "I *hereby* say")
    == [`3: avoid "hereby" (leave it out)`]
}

test "padding is reported as a phrase to remove" {
  expect messages("avoid: hereby\nremove: yes\nnote: it adds nothing", "Hereby")
    == [`0: remove "Hereby" (it adds nothing)`]
}

test "the replacement follows the writer's capitals" {
  (written, wanted) = each(("prior to", "before"), ("Prior To", "Before"), ("PRIOR TO", "BEFORE"))
  expect messages("avoid: prior to\nprefer: before", written)
    == ["0: use \"{wanted}\" instead of \"{written}\""]
}

test "an initial capital goes after any opening brackets and quotation marks" {
  (before, after) = each(("(", ")"), (`"`, `"`), ("‘", "’"), ("(“", "”)"), ("« ", " »"))
  (source, term) = each(("1st", "First"), ("Premier", "First"), ("premier", "first"))
  expect messages("avoid: 1st\navoid: premier\nprefer: {before}first{after}", source)
    == ["0: use \"{before}{term}{after}\" instead of \"{source}\""]
}

test "a capital doesn't go past a sign, or into an address in brackets" {
  term = each("£five", "(gov.uk)", "(")
  expect messages("avoid: 1st\nprefer: {term}", "1st") == ["0: use \"{term}\" instead of \"1st\""]
}

test "an abbreviation's capitals don't carry over" {
  expect messages("avoid: DOB\nprefer: date of birth", "DOB means DOB")
    == [`0: use "Date of birth" instead of "DOB"`, `10: use "date of birth" instead of "DOB"`]
}

test "a digit stands for a capital just where it starts a sentence" {
  (source, term) = each(
    ("1st", "First"),
    ("- (*1st*)", "First"),
    ("It says <q>pay.</q> 1st", "First"),
    ("Use \{% if a %}\n> law\n\{% else %}\n1st", "First"),
    ("1ST", "FIRST"),
    ("Pay by Jan. 1st", "first"),
    (`Use {% if a %}2nd class.{% else %}1st class.{% endif %}`, "first"),
  )
  expect messages("avoid: 1st\nprefer: first", source)[0].contains("use \"{term}\"")
}

test "a listed capital starts a sentence after a short form" {
  expect messages("avoid: DOB\nprefer: date of birth", "We said no. DOB")
    == [`12: use "Date of birth" instead of "DOB"`]
}

table TermPart | text: Str             | is_verbatim: Bool {
  word         | "see"                 | false
  site         | "gov.uk/claim"        | true
  url          | "https://a.org/b?c=d" | true
  mail         | "claims@a.org"        | true
  entity       | "&pound;"             | true
}

test "capitals change no address or entity in a term" (first: TermPart, rest: List<TermPart>) {
  parts = [first] + rest
  rule = "avoid: our site\nprefer: {parts.map(one => one.text).join(" ")}"
  message = messages(rule, each("our site", "Our site", "OUR SITE"))[0]
  for one in parts {
    if one.is_verbatim {
      expect message.count(one.text) == parts.count(other => other == one)
    }
  }
}

test "a rule about capitals accepts the preferred spelling" {
  rule = "avoid: pension credit\nprefer: Pension Credit"
  expect messages(rule, "Pension credit, Pension Credit, PENSION CREDIT")
    == [`0: use "Pension Credit" instead of "Pension credit"`]
}

test "either apostrophe is right, and a phrase that's wrong otherwise gets the term's" {
  (listed, typed) = (each("'", "’"), each("'", "’", "‘", "&rsquo;"))
  rule = "avoid: carer's pay\nprefer: Carer{listed}s Pay"
  expect messages(rule, "Carer{typed}s Pay, CARER{typed}S PAY").is_empty()
  expect messages(rule, "Carer{typed}s pay")[0].starts_with("0: use \"Carer{listed}s Pay\"")
}

test "a hyphen or a quotation mark of another shape is still reported" {
  expect messages("avoid: co-pay\nprefer: co-pay", "co\u{2011}pay").size == 1
  expect messages("avoid: a \"b\"\nprefer: a \"b\"", "a “b”").size == 1
}

test "a limit may be reached but not passed" {
  expect messages("max words: 3", "We pay you. *We* pay you now.")
    == ["13: this sentence has 4 words, and the limit is 3"]
  expect messages("max sentences: 2", "Go. Go.\n\nGo. Go. Go.")
    == ["9: this paragraph has 3 sentences, and the limit is 2"]
}
