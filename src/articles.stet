// Makes the "a" or "an" before a replaced phrase suit its term, and says whether one that ends the
// term suits the next word.
import ./a_or_an { Article }
import ./breaches { Wording }
import ./edits { Edit }
import ./markup/markup { Letter }
import ./neighbors
import ./prose { Face, Glyph, face_at }
import ./span { Span }
import ./surveys { Survey }

pub type Mend = needless | by(Edit) | by_hand

pub type Articles {
  // Whether each is the word before each place between glyphs, in any branch of the template.
  after_a: List<Bool>,
  after_an: List<Bool>,
  // Whether an article that starts at each glyph would have to stay as it is.
  is_settled: List<Bool>,
  misfits: Set<Size>,  // the ranks of the wordings whose added article may not suit the next word
}

// `is_open` says of each wording whether it may yet be fixed.
pub fn Articles.new(letter: Letter, survey: Survey, is_open: [Bool]) -> Articles {
  glyphs = survey.glyphs
  may_be_inside = neighbors.may_precede(glyphs, (face, _) => match face {
    :boundary | :char('.' | '!' | '?') => false
    :law(law) => not law.ends_sentence
    else => if face.is_wordlike() { true } else { none }
  })

  // The "A" of "Band A" may not be an article at all.
  var is_settled = List.filled_by(glyphs.size, at => {
    is_name = glyphs[at].face is :char('A')
      and not face_at(glyphs, at + 1).is_word_char()
      and (may_be_inside[at] or not survey.is_start[at])
    is_name or survey.is_enclosed[at] or survey.joins.is_joined_before(at)
  })

  for span in survey.matches {
    for at in span.start..span.end { is_settled[at] = true }
  }

  // A term such as "getting an" brings an article of its own.
  misfits = find_misfits(glyphs, survey.wordings)
  var term_ends = Map<Int, Article>()
  for index, wording in survey.wordings {
    if is_open[index] and not misfits.has(wording.rank) and wording.replacement is some(term) {
      for article in Article.all {
        if a_or_an.may_end_with(term, article) == true {
          term_ends[wording.glyphs.end - 1] = article
        }
      }
    }
  }

  Articles {
    after_a: places_after(:a, letter, glyphs, term_ends),
    after_an: places_after(:an, letter, glyphs, term_ends),
    is_settled,
    misfits,
  }
}

pub fn Articles.suits_next_word(self, wording: Wording) -> Bool { not @misfits.has(wording.rank) }

fn find_misfits(glyphs: [Glyph], wordings: [Wording]) -> Set<Size> {
  var misfits = Set<Size>()
  for article in Article.all {
    if not wordings.any(wording => wording.added_article == article) { continue }

    // What's in square brackets may be a field.
    may_misfit = neighbors.may_follow(glyphs, (face, at) => {
      if face.is_word_char() { return article_for(glyphs[at..]) != article }
      if may_part(face) and face is not :char('[') { none } else { true }
    })

    for wording in wordings {
      if wording.added_article == article and may_misfit[wording.glyphs.end] {
        misfits.add(wording.rank)
      }
    }
  }

  misfits
}

// Guesses the article of the word that a run starts with.
fn article_for(run: [Glyph]) -> Article? {
  start = run.first_items(a_or_an.guessed_chars)
  cut = start.find_where(glyph => glyph.face is :logic(_) | :value)
    else return a_or_an.guess(prose.text_of(start))

  a_or_an.guess_unfinished(prose.text_of(start[..cut]))
}

pub fn Articles.mend(self, glyphs: [Glyph], wording: Wording) -> Mend {
  claim if result is :by(change) { adds_or_drops_n(glyphs, change) }

  start = wording.glyphs.start
  is_wrong_a = @after_a[start] and wording.article != :a
  is_wrong_an = @after_an[start] and wording.article != :an
  if not is_wrong_a and not is_wrong_an { return :needless }
  wanted = wording.article else return :by_hand

  last = glyphs[..start].find_last_where(glyph => not may_part(glyph.face)) else return :by_hand
  first = if wanted is :an { last } else { last - 1 }
  if not starts_with_a(glyphs, first) or @is_settled[first] { return :by_hand }
  if wanted is :a {
    if glyphs[last].face is not :char('n' | 'N') { return :by_hand }
    return :by(Edit { span: glyphs[last].span, text: "" })
  }

  end = glyphs[last].span.end
  is_upper = glyphs[last].face is :char('A') and wording.is_in_capitals
  :by(Edit { span: Span { start: end, end }, text: if is_upper { "N" } else { "n" } })
}

// The edit puts an n after an a, or takes one away from there.
pub spec fn adds_or_drops_n(glyphs: [Glyph], change: Edit) -> Bool {
  any at, glyph in glyphs {
    adds = change.span.start == glyph.span.end == change.span.end and change.text is "n" | "N"
    drops = glyphs.get(at + 1) is some(next)
      and next.face is :char('n' | 'N')
      and change.span == next.span
      and change.text == ""
    glyph.face is :char('a' | 'A') and (adds or drops)
  }
}

fn places_after(
  article: Article,
  letter: Letter,
  glyphs: [Glyph],
  term_ends: Map<Int, Article>,
) -> List<Bool> {
  neighbors.may_precede(glyphs, (face, at) => match face {
    _ if not term_ends.is_empty() and term_ends.get(at) == article => true
    :char('a' | 'A') => article is :a and starts_with_a(glyphs, at)
    // As in a{% if vowel %}n{% endif %}.
    :char('n' | 'N') =>
      article is :an and (starts_with_a(glyphs, at - 1) or face_at(glyphs, at - 1) is :logic(_))
    :law(_) => a_or_an.may_end_with(letter.text_of(glyphs[at].span), article)
    :value => {
      text = letter.text_of(glyphs[at].span)
      (text.starts_with("`") or text.starts_with("<code"))
        and a_or_an.may_end_with(text, article) == true
    }
    else => if may_part(face) { none } else { false }
  })
}

fn may_part(face: Face) -> Bool { face is :char(c) and a_or_an.may_part(c) }

// Says whether a word starts at this index, with an a. That of "n/a" starts none.
fn starts_with_a(glyphs: [Glyph], at: Int) -> Bool {
  is_linked = face_at(glyphs, at - 1) is :char(c) and a_or_an.is_link(c)
  face_at(glyphs, at) is :char('a' | 'A')
    and not face_at(glyphs, if is_linked { at - 2 } else { at - 1 }).is_wordlike()
}
