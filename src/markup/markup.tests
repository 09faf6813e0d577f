import random

// Shows the source with each run of pieces other than text written as kind(…).
fn labeled(source: Str) -> Text {
  letter = read(source)
  var shown = ""
  for run in letter.pieces.items.chunks_by(piece => label(piece.kind)) {
    text = source[run[0].span.start..run[run.size - 1].span.end]
    shown.add(if run[0].kind is :text { text } else { "{label(run[0].kind)}({text})" })
  }

  shown
}

fn label(kind: Kind) -> Text { "{kind}".trim_prefix(":").cut('(').0 }

fn mistakes(source: Str) -> List<Text> {
  read(source).mistakes.map(mistake => "{mistake.at}: {mistake.message}")
}

test "blocks are parted by boundaries" {
  expect labeled("\u{feff}# One\ntwo\n\n- three\n1. four")
    == "boundary(\u{feff}# )Oneboundary(\n)twoboundary(\n\n- )threeboundary(\n1. )four"
  expect labeled("a|b\n-|-\nc|d")
    == "aboundary(|)bboundary(\n)-boundary(|)-boundary(\n)cboundary(|)d"
  expect labeled("a|b\nc|d") == "a|bsoft_break(\n)c|d"
}

test "a line break takes the spaces around it" {
  expect labeled("a \r\n  b  \nc\\\nd") == "asoft_break( \r\n  )bhard_break(  \n)chard_break(\\\n)d"
}

test "emphasis marks are paired" {
  expect labeled("***a** b* _c_ ~~d~~")
    == "opens(***)acloses(**) bcloses(*) opens(_)ccloses(_) opens(~~)dcloses(~~)"
  expect labeled("*a**b**c*") == "opens(*)aopens(**)bcloses(**)ccloses(*)"
  expect labeled("\u{feff}_a_") == "boundary(\u{feff})opens(_)acloses(_)"
  expect labeled("*a _b* c_") == "opens(*)a stray(_)bcloses(*) cstray(_)"
}

test "a mark with no partner in its paragraph is printed" {
  expect labeled("2 * 3 a_b_c ~5~") == "2 stray(*) 3 astray(_)bstray(_)c stray(~)5stray(~)"
  expect labeled("*a\n\nb*") == "stray(*)aboundary(\n\n)bstray(*)"
  expect labeled("**a*") == "stray(*)opens(*)acloses(*)"
}

test "escapes and entities aren't markup" {
  expect labeled(`\*a\* &nbsp; R&D &copy`) == `escape(\*)aescape(\*) escape(&nbsp;) R&D &copy`
  expect labeled("&fjlig;") == "code(&fjlig;)"
}

test "a block quote is law, to the end of its paragraph" {
  expect labeled("a\n> b\nc\n\nd") == "aboundary(\n)law(> b\nc)boundary(\n\n)d"
  expect labeled("- > a\n  >\nb") == "boundary(- )law(> a)boundary(\n  )law(>)boundary(\n)b"
  expect labeled("> a <!-- b\n\nc --> d") == "law(> a )comment(<!-- b\n\nc -->)law( d)"
}

test "a line that starts with logic or a comment parts a block quote from what follows" {
  expect labeled("> a\nb\n  \{% c %}d") == "law(> a\nb)boundary(\n  )logic(\{% c %})d"
  expect labeled("<p>> a\n<!-- b -->c") == "boundary(<p>)law(> a)boundary(\n)comment(<!-- b -->)c"
}

test "what a block quote opens may be closed once, in the words that may be part of it" {
  (opener, closer) = each(("<Q lang='en'>", "</q>"), ("<cite>", "</cite>"), (`{#`, `#}`))
  quote = "> {opener}a\n> b\n\{% c %}d{closer}"
  expect mistakes(quote).is_empty()
  expect mistakes(each("{quote} {closer}", "> {opener}a\n\n{closer}")).size == 1
}

test "code blocks and comments hide what's in them" {
  expect labeled("````\n```\n\n*a*\n````\nb") == "code(````\n```\n\n*a*\n````)boundary(\n)b"
  expect labeled("a<!-- *b*\n\n> c -->d") == "acomment(<!-- *b*\n\n> c -->)d"
  expect mistakes("a <!-- b") == ["2: this comment is never closed"]
  expect mistakes("a\n~~~\nb") == ["2: this code block is never closed"]
}

test "anything in braces is a placeholder or template logic" {
  value = each(`{name}`, `{{ first_name | upper }}`, `{{{ *raw* }}}`, "\{\{ a\n b }}")
  expect labeled("a {value} b") == "a placeholder({value}) b"
  logic = each(`{% if a > b %}`, `{# note #}`, `{{#if a}}`, `{{else}}`, `{{/if}}`, `{{~#if a~}}`)
  expect labeled("a {logic} b") == "a logic({logic}) b"
}

test "a brace in a string doesn't end a placeholder" {
  value = each(`{{ a | default: "}} b {{" }}`, `{{ f('\'}') }}`, `{partner's name}`)
  expect labeled("{value} c") == "placeholder({value}) c"
}

test "anything between <% and %>, or << and >>, is a placeholder" {
  value =
    each("<% if a %>", "<%# the '90s %>", "<<a>>", "<<b>c</b>>", "<< the '90s >>", "<<%= a %>>")
  expect labeled("a {value} it's") == "a placeholder({value}) it's"
}

test "a <% that doesn't close in its paragraph is a mistake, and such a << is text" {
  expect mistakes(each("a <% b", "a <% b\n\nc %>", "a <% b <% c %>", "a <%>"))
    == ["2: this placeholder is never closed"]
  expect mistakes(`<a href="<%= b">`).has("9: this placeholder is never closed")
  expect labeled("<< a\n\nb >>") == "stray(<<) aboundary(\n\n)b >>"
  expect labeled("<<<<q>a</q>") == "stray(<<<)law(<q>a</q>)"
  expect mistakes("<<Title page, 5%> 4%").is_empty()
}

test "a placeholder in angle brackets isn't cut short by a definition or a title" {
  value = each("<%= a\n b %>", "<< a\n b >>")
  expect labeled("[c]: {value}").ends_with("placeholder({value})")
  target = `](c "<%= f("d") + e %>")`
  expect labeled("[a{target}") == "wrapper([)alink_target({target})"
}

test "a > in a table's cell is a comparison" {
  expect labeled("| > 16 hours") == "boundary(|) > 16 hours"
}

test "a block quote may follow logic on its line" {
  expect labeled(`{% if a %} > b`) == `logic({% if a %}) law(> b)`
  expect labeled(`- {% if a %}> b`) == `boundary(- )logic({% if a %})law(> b)`
  expect labeled(`{{ a }} > b`) == `placeholder({{ a }}) > b`
}

test "braces that don't balance are mistakes" {
  expect mistakes(`a {{b} and {{c}}`) == ["2: this placeholder is never closed"]
  expect mistakes(each(`a {% if b c {% endif %}`, `a {# b {# c #}`))
    == ["2: this placeholder is never closed"]
  expect mistakes(`a {b}}`) == ["5: this brace closes no placeholder"]
  expect mistakes(`a \{ b`).is_empty()
}

test "a link's text is prose, and its target isn't" {
  target =
    each("(x)", "(a_(b)_c)", `(x "a ) b")`, "(<a ) b>)", `(a\)b)`, `({{ url }}/a)`, "(x\n'y')")
  expect labeled("[*a*]{target} b") == "wrapper([)opens(*)acloses(*)link_target(]{target}) b"
  expect mistakes(`[a]({{ b < 2 }})`).is_empty()
  expect mistakes("[a](b c") == ["2: this link's address is never closed"]
}

test "a reference is a link only if its label is defined" {
  definition = each(
    "[B]: x",
    `[b]: x "a title"`,
    "[b]:\n  x",
    `[b]: {{ host }}/x`,
    "[b]: <x y> (z)",
    `[b]: {% if a %} x {% else %} y {% endif %} "a title"`,
  )
  expect labeled("[a][b]\n\n{definition}")
    == "wrapper([)alink_target(][b])boundary(\n\n)link_target({definition})"
  expect labeled("[a][b]") == "stray([)astray(][)bstray(])"
  expect labeled("[Name]: please reply") == "stray([)Namestray(]): please reply"
}

test "a definition needs no blank line before it, and its title may be below it" {
  expect labeled("<!-- a -->\n[b]: x\n  (y)\nc")
    == "comment(<!-- a -->)boundary(\n)link_target([b]: x\n  (y))boundary(\n)c"
}

test "a bare address ends before the punctuation after it" {
  address = each(
    "https://example.org/a_b?c=d&e=f#g",
    "www.example.org",
    "EXAMPLE.ORG/é",
    "claims_team@example.org",
    "mailto:claims",
    "/claims/new",
    "form.pdf",
  )
  expect labeled("(see {address}).") == "(see address({address}))."
}

test "a bar ends an address in a table's row" {
  expect labeled("|a.org?b=c|d") == "boundary(|)address(a.org?b=c)boundary(|)d"
}

test "abbreviations, times and alternatives aren't addresses" {
  text = "e.g. 10.30am and/or s.12 Friday.Then"
  expect labeled(text) == text
}

test "a code span ends at a run of as many backticks" {
  expect labeled("``a ` *b*`` `c") == "code(``a ` *b*``) stray(`)c"
}

test "tags stand for emphasis, links, breaks and blocks" {
  expect labeled(`<p><B>a</b> <a href="x>y">b</a></p>`)
    == `boundary(<p>)opens(<B>)acloses(</b>) wrapper(<a href="x>y">)bwrapper(</a>)boundary(</p>)`
  expect labeled("a<br>\nb<br/><br />c") == "ahard_break(<br>\n)bhard_break(<br/>)boundary(<br />)c"
  expect labeled("<https://a/b> <Full name> 1 < 2")
    == "address(<https://a/b>) unknown_tag(<Full name>) 1 stray(<) 2"
}

test "a quoting element is law up to its own closing tag" {
  expect labeled("a <q>b <q>c</q> d</q> e") == "a law(<q>b <q>c</q> d</q>) e"
  expect labeled("<q>a<!-- </q> -->b</q>c") == "law(<q>a)comment(<!-- </q> -->)law(b</q>)c"
  expect labeled("<blockquote>\n\na\n\n</blockquote>b")
    == "boundary(<blockquote>)law(\n\na\n\n</blockquote>)b"
}

test "an element of code hides what's in it" {
  name = each("code", "pre", "script", "style")
  expect labeled("a <{name}>*b*\n\nc</{name}> d") == "a code(<{name}>*b*\n\nc</{name}>) d"
}

test "the tags of lists and tables part blocks" {
  name = each("ul", "ol", "li", "dt", "dd", "table", "tr", "td", "th")
  expect labeled("a<{name}>b</{name}>c") == "aboundary(<{name}>)bboundary(</{name}>)c"
}

test "a quotation whose extent is unclear is a mistake" {
  expect mistakes("a <q>b") == ["2: this <q> is never closed"]
  expect mistakes("a b</cite>") == ["3: this </cite> has no <cite> before it"]
  expect mistakes(`a <a href="b>c`) == ["2: this tag has no closing >"]
}

test "front matter isn't prose" {
  expect labeled("---\nid: a\n---\nb") == "code(---\nid: a\n---)boundary(\n)b"
  expect labeled("---\na\n---") == "boundary(---\n)aboundary(\n---)"
  expect labeled("---\nid: a") == "boundary(---\n)id: a"
}

table SettingsLine | text: Str {
  setting          | "id: a"
  blank            | ""
  comment          | "# a note"
  item             | "- a"
  continued        | "  more words"
  bracket          | "]"
}

test "front matter is whatever lines of settings are between the dashes" (
  above: List<SettingsLine>,
  below: List<SettingsLine>,
) {
  newline = each("\n", "\r\n", " \n")
  (opening, closing) = ("---{newline}", each("---", "---\t", "..."))
  settings = (above + [SettingsLine.setting] + below).map(line => line.text + newline).join("")
  expect labeled("{opening}{settings}{closing}\nb\n---")
    == "code({opening}{settings}{closing})boundary(\n)bboundary(\n---)"
  expect not labeled("{opening}{settings}Dear Sir,{newline}{closing}").contains("code(")
}

const fragments: List<Text> = [
  "a",
  "é",
  " ",
  "\t",
  "\n",
  "\r",
  "\n\n",
  "*",
  "_",
  "~~",
  "`",
  "```",
  "\\",
  "&",
  "&amp;",
  "[",
  "]",
  "](",
  "]:",
  "(",
  ")",
  "\{",
  "}",
  "<",
  ">",
  "<%",
  "%>",
  "<<",
  ">>",
  "<q>",
  "</q>",
  "<br>",
  "<a b=",
  "<!--",
  "-->",
  "\"",
  "|",
  "- ",
  "1. ",
  "# ",
  "---",
  "a.org",
  "/",
  "@",
  "\u{c}",
]

test "any jumble of markup is read to its end, in whole characters" (picks: List<u8>) {
  source = picks.map(pick => fragments[Int(pick) % fragments.size]).join("")
  letter = read(source)
  expect letter.pieces.items.map(piece => letter.text_of(piece.span)).join("") == source
}

test "logic is one piece whatever it holds" (picks: List<u8>) {
  inside = picks.map(pick => fragments[Int(pick) % fragments.size]).join("")
  (opener, closer) = each((`{#`, `#}`), (`{{!--`, `--}}`), (`{%`, `%}`))

  // A second opener is refused, as the test of unbalanced braces shows.
  logic = "{opener} {inside.replace(opener, `{ #`).cut_text(closer).0} {closer}"
  expect labeled("a {logic} b") == "a logic({logic}) b"
}

test "logic that starts a line is one piece, whatever block its inside looks like" {
  (opener, early, closer) = each((`{#`, `}`, `#}`), (`{{!--`, `}}`, `--}}`), (`{%`, `}`, `%}`))
  logic =
    "{opener} a{early} {each("- b", "1. b", "> b", "# b", "[b]: c")}{each("\n", "\n\n")}d {closer}"
  lead = each("", `{% e %}`)
  expect labeled("a\n{lead}{logic} b") == "asoft_break(\n)logic({lead}{logic}) b"
}

test "any lines that start with unfinished markup are read to their end" (seed: u32) {
  leads = `{#,#},{%,%},{{!--,--}},{{,}},{,},{{#a}},<%,%>,<%=,<<,>>,<!--,-->,<q>,</q>,<q ,", ', ,a`.split_text(
    ","
  )
  marks = ["- ", "1. ", "> ", "# ", "[a]: b", "|", "---", "\n", ""]
  var rng = random.new(seed)
  for _ in 0..100 {
    source = List
      .filled_by(4, _ => {
        List.filled_by(rng.below(4), _ => leads[rng.below(leads.size)]).join("")
          + marks[rng.below(marks.size)]
      })
      .join("\n")
    expect (source, read(source).pieces.end) == (source, source.size)
  }
}

test "a comment ends at its first closer" {
  expect labeled(`{{!-- <!--}} --}}`) == `logic({{!-- <!--}}) --stray(}})`
}

test "a tag is one piece whatever logic it holds" {
  logic =
    each(`{% if n X 1 %}b{% endif %}`, `{{ f("b", 'c') if n X 1 }}`).replace("X", each("<", ">"))
  tag = each("<aX>", "<a X>", "<a href=X>", `<a href="X">`, "<a href='/X'>").replace("X", logic)
  expect labeled("{tag}b") == "wrapper({tag})b"
}
