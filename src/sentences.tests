import ./markup/markup

fn sentences_of(source: Str) -> List<Sentence> {
  split(prose.glyphs_of(markup.read(source))).sentences
}

fn word_counts(source: Str) -> List<Int> { sentences_of(source).map(one => one.word_count) }

test "sentences end at full stops, whatever markup is around them" {
  expect word_counts("We *paid\nyou.* Did it \"come?\" **Call** us! Now") == [3, 3, 2, 1]
  expect word_counts("# Your claim\nBring:\n- your card\n- a bill") == [2, 1, 2, 2]
  expect word_counts(each("", " . ", "> Only law.")).is_empty()
}

test "abbreviations and amounts don't end a sentence" {
  expect word_counts("Mrs. J. K. Smith gets £10.50, e.g. Monday at 9 a.m. each week.") == [13]
  expect word_counts("See reg. 4 by Jan. 5. We said no. You are in Band A. Call.") == [6, 3, 5, 1]
  expect word_counts(`Ask for Mr {name}. He can help.`) == [4, 3]
}

test "a dash isn't a word, and a hyphen doesn't part words" {
  expect word_counts("A part-time job - or two—counts") == [6]
}

test "a bar outside a table isn't a word, and ends no sentence" {
  expect word_counts("Phone | Reply by\npost | Help") == [5]
}

test "a placeholder or an address is one word, and logic is none" {
  expect word_counts(`{% if a %}Dear {{ first name }}, see www.a.org.{% endif %} Thanks.`) == [4, 1]
}

test "quoted law isn't counted, but its full stop can end the sentence" {
  expect word_counts("It says <q>One. Two three</q> about you.") == [4]
  expect word_counts("It says <q>you shall pay.</q> Call us.") == [2, 2]
}

test "sentences know their paragraphs" {
  sentences = sentences_of("A. B.\nC.\n\nD. E.")
  expect sentences.chunks_by(one => one.paragraph).map(run => run.size) == [3, 2]
}

// Expects the marks that end sentences to be just those with a ^ before them.
fn expect_end_marks(marked: Str) {
  source = marked.replace("^", "")
  glyphs = prose.glyphs_of(markup.read(source))
  var found = copy source
  for mark in reverse split(glyphs).end_marks.keys().sorted() {
    found.insert(glyphs[mark].span.start, "^")
  }

  expect found == marked
}

test "a mark ends a sentence if a new one begins after it" {
  expect_end_marks("Bills etc. to us, etc., And etc^. We (etc.)^. Why?^! «So ^? » Yes")
  expect_end_marks("Mrs. J. Smith, e.g. Monday, no. 4, £1.50 or no^. Of course")
  expect_end_marks("See e.g. <q>the law.</q> Or etc^. <q>The law.</q> We pay")
}

test "a mark that's last in its block ends a sentence, even after an abbreviation" {
  expect_end_marks("# A dept^.\n- e.g^.\n- i.e^. | no^. | ^? |\n-|-|-\n\nMr^.")
  expect_end_marks("A dept^." + each(" ", ")", "”", " »", "›", "<!-- x -->", ` {% endif %}`))
  expect_end_marks("See e.g." + each(":", " <cite>reg 4</cite>", ` {form}`))
}

test "a full stop ends a sentence if no word follows it in its block" {
  expect_end_marks(each("Bills etc^. <q>You shall pay</q>", "# Bills etc^. #", "Bills etc^. †"))
}

test "a mark is last in its block by what follows in its own branch" {
  expect_end_marks("\{% if a %}etc.\{% elif b %}\n\n\{% endif %} we")
  expect_end_marks(`{% if a %}See e.g^.{% else %}this{% endif %}`)
}
