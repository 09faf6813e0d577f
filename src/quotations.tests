import ./markup/markup

// Returns the digits that are enclosed.
fn enclosed_digits(source: Str) -> Text {
  glyphs = prose.glyphs_of(markup.read(source))
  var digits = ""
  for index, is_enclosed in enclosed(glyphs) {
    if is_enclosed and glyphs[index].face is :char(c) and c.is_digit() { digits.push_char(c) }
  }

  digits
}

test "quotation marks and brackets enclose, even across paragraphs" {
  (open, close) = each(
    (`"`, `"`),
    ("“", "”"),
    ("'", "'"),
    ("‘", "’"),
    ("«", "»"),
    ("[", "]"),
    ("&quot;", "&quot;"),
  )
  expect enclosed_digits("1 {open}*2*\n\n3.{close} 4 {open}(5){close}, 6") == "235"
  expect enclosed_digits("1 {open} 2 {close}. 3") == "2"
  expect enclosed_digits("1 {open}2\n\n3") == "23"
}

test "an apostrophe neither opens a quotation nor cuts one short" {
  expect enclosed_digits(`it's 1 the parents' 2 {name}'s 3`) == ""
  expect enclosed_digits("‘it’s 1 the parents’ 2’ 3\n\n4 parents’") == "12"
}

test "an opening apostrophe counts as a quotation mark" {
  expect enclosed_digits("1 the {each("'", "‘")}90s\n\n2") == "902"
}

test "an inner quotation doesn't end the outer one" {
  expect enclosed_digits("“1 “2” 3” 4") == "123"
  expect enclosed_digits("«1\n- «2» 3\n\n«4.» 5") == "1234"
}

table Marks       | open: Str | close: Str {
  straight        | `"`       | `"`
  curly           | "“"       | "”"
  straight_single | "'"       | "'"
  curly_single    | "‘"       | "’"
  guillemets      | "«"       | "»"
}

// What a quotation may hold. Writers often open each of its paragraphs, and close only the last.
type Quoted = words | possessive | paragraph | reopened | inner(Marks, Term) | defined(Term)

table Term | text: Str {
  plain    | "2"
  plural   | "2 earnings"
  lettered | "(a) 2"
  amount   | "£2"
}

fn Quoted.typed(self, outer: Marks) -> Text {
  match self {
    :words => " it’s 2"
    :possessive => " the parents’ 2"
    :paragraph => "\n\n2"
    :reopened => "\n\n{outer.open}(a) 2"
    :inner(marks, term) => " {marks.open}{term.text}{marks.close} 2"
    :defined(term) => "\n- {outer.open}{term.text}{outer.close} means 2"
  }
}

test "all of a quotation is enclosed, and nothing around it" (outer: Marks, parts: List<Quoted>) {
  inside = parts.map(one => one.typed(outer)).join("")
  source = "1 {outer.open}2{inside}.{outer.close} 3\n\n4"
  expect enclosed_digits(source) == "2".repeat(source.count("2"))
}

// An apostrophe that may seem to end a quotation, and what follows it.
table Owner   | text: Str {
  plural      | "parents’"
  capitals    | "PARENTS'"
  bold        | "**parents**’"
  placeholder | `{{ name }}’`
  optional    | `parent{% if a %}s{% endif %}’`
  singular    | `child’{% if a %}s{% endif %}`
}

table Sequel | text: Str {
  space      | " "
  stop       | ". "
  comma      | ", "
  bracket    | ") "
  paragraph  | "\n\n"
  last_stop  | ".\n\n"
  item       | ";\n- "
}

test "no possessive cuts a quotation short" (outer: Marks, parts: List<(Owner, Sequel)>) {
  inside = parts.map(((owner, sequel)) => " {owner.text}{sequel.text}2").join("")
  ending = each(".{outer.close}", " costs{outer.close}.", " costs{outer.close} and")
  source = "1 {outer.open}2{inside}{ending} 3\n\n4"
  expect (source, enclosed_digits(source)) == (source, "2".repeat(source.count("2")))
}

test "a quotation is enclosed whatever its first mark touches" (marks: Marks) {
  before = each("says ", "says,", "says;", "says.", "(says)", "says-")
  first = each("(2)", "[2]", "£2", "$2", "§ 2", "…2", "...2", "*2*", `{% if a %}2{% endif %}`)
  source = "1 {before}{marks.open}{first} 2{each(" ", "\n\n")}2.{marks.close} 3\n\n4"
  expect (source, enclosed_digits(source)) == (source, "222")
}

test "a paragraph's first mark may take up a quotation, though logic and a space come first" {
  lead = each(`{% if a %} `, "\{% if a %}\n")
  expect enclosed_digits("1 ‘2 parents’.\n\n2\n\n{lead}‘2.’ 3") == "222"
}

test "an address takes in neither of a quotation's marks" {
  (open, close) = each(
    ("“", "”"),
    ("‘", "’"),
    ("«", "»"),
    (`"`, `"`),
    ("&ldquo;", "&rdquo;"),
    ("&lsquo;", "&#8217;"),
    ("&quot;", "&quot;"),
  )
  before = each("a.org,", "https://a.org/b?c=d:", "a@a.org:&nbsp;")
  expect enclosed_digits("1 {before}{open}Pay 2 a.org{close} 3") == "2"
}

test "a double mark that closes nothing may open a quotation, unless it stands for inches" {
  expect enclosed_digits(`1 says{OPEN}2." 3`.replace(`{OPEN}`, each(`"`, `" `, `," `, ",”(")))
    == "2"
  expect enclosed_digits(`a 1" by 2" photo 3`) == ""
}

test "a mark that can only close a quotation shows that the last one went on" (marks: Marks) {
  (first, second) =
    each(("2.{marks.close}\n<% else %>", "2"), ("2,{marks.open}(2)", "2{marks.close} 2"))
  source = "1 {marks.open}{first}\n\n{second}.{marks.close} 3"
  expect (source, enclosed_digits(source)) == (source, "2".repeat(source.count("2")))
}

test "a footnote after a quotation, or inches, don't make it longer" (marks: Marks) {
  note = each("<sup>a</sup>", "[^a]", "(a)")
  source = "{marks.open}2.{marks.close}{note} 3\n\n4\" 5 parents’\n\n{marks.open}2.{marks.close}"
  expect enclosed_digits(source) == "22"
}

test "a branch whose logic isn't all known doesn't cut a quotation short" {
  expect enclosed_digits(`{% if a %}"2{% ifequal a b %}2{% else %}2{% endifequal %}"{% endif %}`)
    == "222"
  expect enclosed_digits("\{% if a %}“2\{% else %}\n> a \{% endif %}\n\n2”") == "22"
}

test "a link's text isn't in brackets" { expect enclosed_digits("[1](x) [2]") == "2" }
