test "reads phrases, preferred terms and limits" {
  text = """
    # House style
    [prior-to]
    avoid: prior   to
    avoid: in advance of
    prefer: before
    safe: yes

    [hereby]
    avoid: hereby
    note: Tip: leave it out.

    [long]
    max words: 25
    """
  expect parse(each(text, "\u{feff}" + text.replace("\n", "\r\n"))) == Style {
    wordings: [
      WordingRule {
        name: "prior-to",
        avoided: ["prior to", "in advance of"],
        preferred: "before",
        is_safe: true,
      },
      WordingRule { name: "hereby", avoided: ["hereby"], note: "Tip: leave it out." },
    ],
    limits: [LimitRule { name: "long", measure: :words_in_sentence, limit: 25 }],
  }
}

test "a replacement is safe only if its own rule says so" {
  text = "[a]\navoid: a\nprefer: b\nsafe: yes\n[c]\navoid: c\nprefer: d\n" + each("", "safe: no")
  expect parse(text).wordings.map(rule => rule.is_safe) == [true, false]
}

fn refusal(text: Str) -> Text {
  _ = parse(text) catch e { return "{e.line}: {e.reason}" }
  "accepted"
}

test "a mistake is refused, with its line" {
  expect refusal("# nothing") == "1: the style has no rules"
  expect refusal("avoid: x") == "1: expected a rule's [name] first"
  expect refusal(each("[", "[]", "[a", "[a b]"))
    == "1: a rule's name is one word in brackets, such as [prior-to]"
  expect refusal("[a]\navoid x") == `2: expected "setting: value"`
  expect refusal("[a]\navod: x") == `2: there is no setting named "avod"`
  expect refusal("[a]\navoid: \u{200b}") == `2: "avoid" needs a value`
  expect refusal("[a]\navoid: x\n[a]") == "3: there is already a rule named a"
  expect refusal("[a]\navoid: it's\n[b]\navoid: it’s") == "4: this phrase is already listed"
  expect refusal("[a]\nprefer: *x*") == "2: a phrase is plain words, so it can't contain *"
  expect refusal("[a]\nsafe: maybe") == `2: "safe" must be yes or no`
  expect refusal("[a]\nsafe: no\nsafe: yes")
    == `3: "safe" conflicts with an earlier line of its rule`
  expect refusal("[a]\nmax words: " + each("0", "-1", "ten", "99999999999999999999"))
    == `2: "max words" must be a whole number above 0`
}

test "settings that don't make a rule are refused" {
  expect refusal("[a]") == "1: a rule needs a phrase to avoid, or a limit"
  expect refusal("[a]\nprefer: x") == `1: "prefer" and "safe" need a phrase to avoid`
  expect refusal("[a]\navoid: x\nsafe: yes") == `1: a safe rule needs "prefer"`
  expect refusal("[a]\navoid: x\nmax words: 9") == "1: a rule can't have both phrases and a limit"
}

fn article_of(term: Str, more: Str = "") -> Article? {
  parse("[a]\navoid: x\nprefer: {term}\n{more}").wordings[0].article()
}

test "a term's article is guessed from how it starts, unless that's a poor guide" {
  for term in ["award", "Extra", "income", "overpayment", "on time", "e", "A level"] {
    expect article_of(term) == :an
  }

  for term in ["decision", "Benefit", "year", "X-ray", "P45", "z"] { expect article_of(term) == :a }
  for term in ["hour", "Home", "unpaid", "Use", "euro", "Europe", "one-off", "One", "NHS", "ID"] {
    expect article_of(term) is none
  }

  for term in ["8", "£5", "(first)", "élite", "&amp;"] { expect article_of(term) is none }
}

test "a stated article outranks the guess" {
  article = each(Article.all)
  expect article_of(each("hour", "extra", "decision"), "article: {article.name}") == article
}

test "an article is a or an, and needs a term" {
  expect refusal("[a]\navoid: x\nprefer: y\narticle: " + each("the", "A", ""))
    == `4: "article" must be a or an`
  expect refusal("[a]\narticle: a\n" + each("avoid: x", "max words: 9"))
    == `1: "article" needs "prefer"`
}

test "a rule may have its phrases removed, in place of a term" {
  expect parse("[a]\navoid: x\nremove: yes\nsafe: yes").wordings
    == [WordingRule { name: "a", avoided: ["x"], is_removal: true, is_safe: true }]
  for rest in ["avoid: x\nprefer: y", "max words: 9"] {
    expect refusal("#\n[a]\nremove: yes\n{rest}")
      == `2: "remove: yes" can't go with "prefer" or a limit`
    expect parse("[a]\nremove: no\n{rest}") == parse("[a]\n{rest}")
  }

  expect refusal("[a]\navoid: x\nremove: maybe") == `3: "remove" must be yes or no`
  expect refusal("[a]\navoid: x\nremove: no\nsafe: yes") == `1: a safe rule needs "prefer"`
  expect refusal("[a]\navoid: x\nremove: yes\narticle: a") == `1: "article" needs "prefer"`
}
