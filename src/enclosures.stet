// The characters that open and close a quotation or a field.
import ./spelling

pub type Enclosure = double_quotes | single_quotes | guillemets | brackets
pub type Shape = opening | closing | straight

pub table mark_of(c: Char) -> (Enclosure, Shape)? {
  '“'  => (:double_quotes, :opening)
  '”'  => (:double_quotes, :closing)
  '"'  => (:double_quotes, :straight)
  '‘'  => (:single_quotes, :opening)
  '’'  => (:single_quotes, :closing)
  '\'' => (:single_quotes, :straight)
  '«'  => (:guillemets, :opening)
  '»'  => (:guillemets, :closing)
  '['  => (:brackets, :opening)
  ']'  => (:brackets, :closing)
  else => none
}

pub fn is_quotation_mark(c: Char) -> Bool {
  mark_of(c) is some((kind, _)) and kind is not :brackets
}

pub fn is_closer(c: Char) -> Bool { mark_of(c) is some((_, :closing)) }

// A straight mark may close too, and so may one that a word processor curled the wrong way.
pub fn may_close(c: Char) -> Bool {
  mark_of(spelling.straighten(c)) is some((_, :closing | :straight))
}
