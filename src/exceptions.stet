// A writer suspends one rule for one passage by a pair of comments:
//
//   <!-- style-off RULE: an optional reason -->the passage<!-- style-on RULE -->
import ./breaches { Breach }
import ./markup/markup { Letter, Mistake }
import ./span { Span }
import ./style { Style }

// `at` is where its opening mark starts, and `passage` is what lies between its two marks.
pub data Exception { rule: Text, at: Size, passage: Span }

pub data Exceptions { items: List<Exception> = [], mistakes: List<Mistake> = [] }

pub spec fn applies(exception: Exception, breach: Breach) -> Bool {
  exception.rule == breach.rule
    and exception.passage.start <= breach.span.start
    and breach.span.end <= exception.passage.end
}

fn Exception.covers(self, breach: Breach) -> Bool {
  @passage.contains(breach.span) and @rule == breach.rule
}

pub fn Exceptions.excuse(self, breach: Breach) -> Bool {
  claim result == any exception in @items { applies(exception, breach) }

  @items.any(exception => exception.covers(breach))
}

pub fn Exceptions.unused(self, found: [Breach]) -> List<Exception> {
  claim every exception in @items {
    result.has(exception) or any breach in found { applies(exception, breach) }
  }

  // A writer is never told to remove an exception that's needed.
  claim every exception in result {
    every breach in found { not applies(exception, breach) }
  }

  @items.filter(exception => not found.any(breach => exception.covers(breach)))
}

pub fn read(letter: Letter, house: Style) -> Exceptions {
  claim every exception in result.items { is_marked(letter, exception) }

  var exceptions = Exceptions {}, open = Map<Text, List<Span>>()
  for piece in letter.pieces.items {
    invariant every rule, marks in open {
      every mark in marks { is_mark(letter, mark, :off(rule)) }
    }

    if piece.kind is not :comment { continue }
    match mark_at(letter, piece.span) else continue {
      :malformed =>
        exceptions.complain(piece.span, "expected \"style-off RULE: reason\" or \"style-on RULE\"")
      :off(rule) => {
        if not house.has_rule(rule) {
          exceptions.complain(piece.span, "the style has no rule named {rule}")
        }

        open.get_or_insert(rule, []).push(piece.span)
      }
      :on(rule) => if open.get_or_insert(rule, []).pop() is some(mark) {
        passage = Span { start: mark.end, end: piece.span.start }
        exceptions.items.push(Exception { rule, at: mark.start, passage })
      } else {
        exceptions.complain(piece.span, "there is no \"style-off {rule}\" before this")
      }
    }
  }

  // An exception with no end covers nothing, rather than the rest of the letter.
  for rule, marks in open {
    for mark in marks {
      exceptions.complain(mark, "there is no \"style-on {rule}\" after this")
    }
  }

  exceptions
}

// Its passage runs from the end of a comment that turns its rule off to one that turns it on.
pub spec fn is_marked(letter: Letter, exception: Exception) -> Bool {
  (any off: Span {
    is_mark(letter, off, :off(exception.rule))
      and off.start == exception.at
      and off.end == exception.passage.start
  })
    and any on: Span {
      is_mark(letter, on, :on(exception.rule)) and on.start == exception.passage.end
    }
}

spec fn is_mark(letter: Letter, span: Span, mark: Mark) -> Bool {
  mark_at(letter, span) == mark
    and any piece in letter.pieces.items { piece.kind is :comment and piece.span == span }
}

fn mark_at(letter: Letter, comment: Span) -> Mark? { parse_mark(letter.text_of(comment)) }

fn Exceptions.complain(edit self, mark: Span, message: Str) {
  @mistakes.push(Mistake { at: mark.start, message })
}

type Mark = off(Text) | on(Text) | malformed

// Returns none for a comment that isn't meant as a mark.
fn parse_mark(comment: Str) -> Mark? {
  (command, _reason) = comment.trim_prefix("<!--").trim_suffix("-->").cut(':')
  words = command.words().list()
  verb = (try words.first()).lower_ascii()
  if verb == "style" and words.get(1) is some("off" | "on") { return :malformed }
  if not verb.starts_with("style-o") { return none }
  [_, rule] = words else return :malformed
  match verb {
    "style-off" => :off(rule)
    "style-on" => :on(rule)
    else => :malformed
  }
}
