// A block's mark counts as first on its line if nothing is printed before it. This says what prints
// nothing, both in text that's still to be read and in pieces that have been.
import ./braces
import ./pieces { Piece }

// A scriptlet or an unknown tag may print something. So it's only passed over where a block quote
// may start or end, since law mustn't be missed. Before any other mark, it counts as printed.
pub table Silent | is_sure: Bool {
  spaces         | true
  comment        | true
  logic          | true
  scriptlet      | false
  unknown_tag    | false
}

// `size` is none if it doesn't close on the line that it starts.
pub data Opening { kind: Silent, size: Size? }

// Returns what the rest of a line starts with, if that may print nothing. It takes the rest of the
// letter to tell, since `{# a} b` may go on to a `#}` further down. Tags aren't known until they're
// read, so only `of_piece` finds those, and a caller skips spaces itself.
pub fn opening(rest: Str, line: Str) -> Opening? {
  if line.starts_with("<!--") {
    return Opening { kind: :comment, size: line.find_bytes("-->").map(at => at + 3) }
  }

  if braces.opens_scriptlet(line) {
    var angles = braces.Angles()
    return Opening { kind: :scriptlet, size: angles.size_at(line, 0) }
  }

  if not line.starts_with(`{`) { return none }
  tag = braces.braced_from(rest, paragraph: line)
  if not braces.is_logic(tag else line) { return none }
  Opening {
    kind: :logic,
    size: if tag is some(closed) and closed.size <= line.size { closed.size } else { none },
  }
}

// Returns none for a piece that's printed, or that ends a line or a block.
pub fn of_piece(source: Str, piece: Piece) -> Silent? {
  text = source[piece.span.start..piece.span.end]
  match piece.kind {
    :text if text.is_blank() => Silent.spaces
    :comment => Silent.comment
    :logic(_) => Silent.logic
    :placeholder if braces.opens_scriptlet(text) => Silent.scriptlet
    :unknown_tag => Silent.unknown_tag
    else => none
  }
}
