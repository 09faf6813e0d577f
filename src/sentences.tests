import ./markup/markup

fn sentences_of(source: Str) -> List<Sentence> { split(prose.glyphs_of(markup.read(source))) }
fn word_counts(source: Str) -> List<Int> { sentences_of(source).map(one => one.word_count) }

test "sentences end at full stops, whatever markup is around them" {
  expect word_counts("We *paid\nyou.* Did it \"come?\" **Call** us! Now") == [3, 3, 2, 1]
  expect word_counts("# Your claim\nBring:\n- your card\n- a bill") == [2, 1, 2, 2]
  expect word_counts(each("", " . ", "> Only law.")).is_empty()
}

test "abbreviations and amounts don't end a sentence" {
  expect word_counts("Mrs. J. K. Smith gets £10.50, e.g. Monday at 9 a.m. each week.") == [13]
  expect word_counts("See reg. 4 by Jan. 5. We said no. You are in Band A. Call.") == [6, 3, 5, 1]
  expect word_counts(`Ask for Mr {name}. He can help.`) == [4, 3]
}

test "a dash isn't a word, and a hyphen doesn't part words" {
  expect word_counts("A part-time job - or two—counts") == [6]
}

test "a placeholder or an address is one word, and logic is none" {
  expect word_counts(`{% if a %}Dear {{ first name }}, see www.a.org.{% endif %} Thanks.`) == [4, 1]
}

test "quoted law isn't counted, but its full stop can end the sentence" {
  expect word_counts("It says <q>One. Two three</q> about you.") == [4]
  expect word_counts("It says <q>you shall pay.</q> Call us.") == [2, 2]
}

test "sentences know their paragraphs" {
  sentences = sentences_of("A. B.\nC.\n\nD. E.")
  expect sentences.chunks_by(one => one.paragraph).map(run => run.size) == [3, 2]
}
