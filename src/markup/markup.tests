// Shows the source with each run of pieces other than text written as kind(…).
fn labeled(source: Str) -> Text {
  letter = read(source)
  var shown = ""
  for run in letter.pieces.items.chunks_by(piece => label(piece.kind)) {
    text = source[run[0].span.start..run[run.size - 1].span.end]
    shown.add(if run[0].kind is :text { text } else { "{label(run[0].kind)}({text})" })
  }

  shown
}

fn label(kind: Kind) -> Text { "{kind}".trim_prefix(":").cut('(').0 }

fn mistakes(source: Str) -> List<Text> {
  read(source).mistakes.map(mistake => "{mistake.at}: {mistake.message}")
}

test "blocks are parted by boundaries" {
  expect labeled("\u{feff}# One\ntwo\n\n- three\n1. four")
    == "boundary(\u{feff}# )Oneboundary(\n)twoboundary(\n\n- )threeboundary(\n1. )four"
  expect labeled("a|b\nc|d") == "aboundary(|)bboundary(\n)cboundary(|)d"
}

test "a line break takes the spaces around it" {
  expect labeled("a \r\n  b  \nc\\\nd") == "asoft_break( \r\n  )bhard_break(  \n)chard_break(\\\n)d"
}

test "emphasis marks are paired" {
  expect labeled("***a** b* _c_ ~~d~~")
    == "opens(***)acloses(**) bcloses(*) opens(_)ccloses(_) opens(~~)dcloses(~~)"
  expect labeled("*a**b**c*") == "opens(*)aopens(**)bcloses(**)ccloses(*)"
  expect labeled("*a _b* c_") == "opens(*)a stray(_)bcloses(*) cstray(_)"
}

test "a mark with no partner in its paragraph is printed" {
  expect labeled("2 * 3 a_b_c ~5~") == "2 stray(*) 3 astray(_)bstray(_)c stray(~)5stray(~)"
  expect labeled("*a\n\nb*") == "stray(*)aboundary(\n\n)bstray(*)"
  expect labeled("**a*") == "stray(*)opens(*)acloses(*)"
}

test "escapes and entities aren't markup" {
  expect labeled(`\*a\* &nbsp; R&D &copy`) == `escape(\*)aescape(\*) escape(&nbsp;) R&D &copy`
}

test "a block quote is law, to the end of its paragraph" {
  expect labeled("a\n> b\nc\n\nd") == "aboundary(\n)law(> b\nc)boundary(\n\n)d"
  expect labeled("- > a\n  >\nb") == "boundary(- )law(> a)boundary(\n  )law(>)boundary(\n)b"
  expect labeled("> a <!-- b\n\nc --> d") == "law(> a )comment(<!-- b\n\nc -->)law( d)"
}

test "code blocks and comments hide what's in them" {
  expect labeled("````\n```\n\n*a*\n````\nb") == "code(````\n```\n\n*a*\n````)boundary(\n)b"
  expect labeled("a<!-- *b*\n\n> c -->d") == "acomment(<!-- *b*\n\n> c -->)d"
  expect mistakes("a <!-- b") == ["2: this comment is never closed"]
  expect mistakes("a\n~~~\nb") == ["2: this code block is never closed"]
}
