import ./trials { House }

const house_style = """
  [prior-to]
  avoid: prior to
  prefer: before
  safe: yes

  [prior]
  avoid: prior
  prefer: earlier
  safe: yes

  [prior-notice]
  avoid: prior notice
  prefer: warning

  [to-date]
  avoid: to date
  prefer: so far
  safe: yes

  [etc]
  avoid: etc.
  avoid: and the like.
  prefer: more
  safe: yes

  [over]
  avoid: (see over.)
  avoid: see over. Thanks.
  prefer: (turn over.)
  safe: yes

  [long]
  max words: 6
  """

const house = House { rules: house_style }

fn excepted(rule: Str, passage: Str) -> Text {
  "<!-- style-off {rule} -->{passage}<!-- style-on {rule} -->"
}

test "all overlapping matches are reported, and the longest is fixed" {
  expect house.verdicts("prior to") == ["prior overlapped", "prior-to fix"]
}

test "length is what a reader sees, and markup adds none" {
  expect house.verdicts("prior to <strong>date</strong>")
    == ["prior overlapped", "prior-to fix", "to-date overlapped"]
}

test "a longest match that isn't safe, or is excused, isn't chipped away by a shorter one" {
  expect house.verdicts("prior notice") == ["prior overlapped", "prior-notice"]
  expect house.verdicts(excepted("prior-to", "prior to")) == ["prior overlapped"]
}

// These rules, and then one for a shorter phrase.
fn above_credit(rules: Str) -> House {
  House { rules: "{rules}\n[credit]\navoid: credit\navoid: credit due\nprefer: pay\nsafe: yes" }
}

test "a right name outranks a shorter match, in any capitals or apostrophes that are right" {
  rule = "[name]\navoid: carer's credit\nprefer: Carer's Credit"
  name = each("Carer's Credit", "Carer’s\n**Credit**", "CARER'S CREDIT")
  expect above_credit(rule).verdicts(name).is_empty()
  expect above_credit(rule).verdicts("{name} due") == ["credit overlapped"]
  expect above_credit(rule).verdicts(excepted("credit", name)) == ["unused exception"]
}

test "a phrase that's part of its own rule's term outranks a shorter match too" {
  rule = "[name]\navoid: tax credit\nprefer: Working Tax Credit"
  expect above_credit(rule).verdicts("Working Tax Credit") == ["credit overlapped"]
}

test "of two matches of the same words, the first rule's wins though it's right" {
  right = "[name]\navoid: Credit\nprefer: Credit"
  expect above_credit(right).verdicts("Credit") == ["credit overlapped"]
  safe_first =
    "[a]\navoid: credit Due\nprefer: b\nsafe: yes\n[name]\navoid: Credit Due\nprefer: Credit Due"
  expect above_credit(safe_first).verdicts("Credit Due") == ["a fix", "credit overlapped"]
}

test "an exception doesn't stop another rule's fix" {
  expect house.verdicts(excepted("prior", "prior to")) == ["prior-to fix"]
  expect house.verdicts(excepted("long", "a prior c d e f g")) == ["prior fix"]
}

test "a phrase that's only partly in the passage isn't excused" {
  expect house.verdicts("to " + excepted("to-date", "date"))
    == ["unused exception", "to-date markup"]
}

test "a long sentence doesn't stop the fixes in it" {
  expect house.verdicts("a prior c d e f g") == ["long", "prior fix"]
}

test "doubtful places are left to the writer" {
  expect house.verdicts(each(`"a prior claim"`, "[prior address]")) == ["prior enclosed"]
  expect house.verdicts("prior-year") == ["prior joined"]
}

test "nothing is fixed while it's unclear what is protected" {
  expect house.verdicts("prior\n\nlaw</q>") == ["broken markup", "prior broken_letter"]
  expect house.verdicts("<!-- style-off prior -->prior")
    == ["broken exception", "prior broken_letter"]
}

test "a sentence's end ranks after a broken letter, brackets and a join, and before the markup" {
  expect house.verdicts("etc.\n\nlaw</q>") == ["broken markup", "etc broken_letter"]
  expect house.verdicts("[bills etc.]") == ["etc enclosed"]
  expect house.verdicts("bills/etc.") == ["etc joined"]
  expect house.verdicts("and <!-- x -->the like.") == ["etc sentence_end"]
  expect house.verdicts("and <!-- x -->the like. too") == ["etc markup"]
}

test "a term that ends with a mark stands in for the phrase's last one alone" {
  expect house.verdicts("(See over.) We pay.") == ["over fix"]
  expect house.verdicts("See over. Thanks.") == ["over sentence_end"]
}

test "the quotation above is a reason that ranks just before quotation marks" {
  above = "> law\n<!-- a -->\n"
  expect house.verdicts(above + each(`"prior"`, "prior-year")) == ["prior may_be_law"]
  expect house.verdicts(above + "prior to") == ["prior overlapped", "prior-to may_be_law"]
  expect house.verdicts(above + "prior }") == ["broken markup", "prior broken_letter"]
}

test "words that may be part of a block quote are held to limits and exceptions" {
  expect house.verdicts("> law\n\{% else %}\na b c d e f g") == ["long"]
  expect house.verdicts("> law\n" + excepted("prior", "prior")).is_empty()
}

test "only the chosen rules' findings are reported" {
  source = "a prior c d e f to date"
  expect house.verdicts(source, only: ["prior"]) == ["prior fix"]
  expect house.verdicts(source, only: ["to-date", "long"]) == ["long", "to-date fix"]
  expect house.verdicts(source, only: ["etc"]).is_empty()
}

test "a longest match isn't chipped away because its rule is left out" {
  expect house.verdicts("prior to", only: ["prior"]) == ["prior overlapped"]
  expect house.verdicts("prior to date", only: ["to-date"]) == ["to-date overlapped"]
  expect house.verdicts("prior to date", only: ["prior-to"]) == ["prior-to fix"]
}

test "an exception is used, unused or broken whichever rules are chosen" {
  (rule, passage) = each(("to-date", "to date"), ("long", "A b c d e f g."))
  expect house.verdicts("prior\n\n" + excepted(rule, passage), only: ["prior"]) == ["prior fix"]
  expect house.verdicts("prior\n\n" + excepted(rule, "a"), only: ["prior"])
    == ["unused exception", "prior fix"]
  expect house.verdicts("prior <!-- style-off {rule} -->", only: ["prior"])
    == ["broken exception", "prior broken_letter"]
}
