// A range of positions that includes its start and not its end. They're byte offsets in a letter's
// source, unless a comment says otherwise.
pub data Span { start: Size, end: Size } where start <= end

pub fn Span.size(self) -> Size { @end - @start }

pub fn Span.contains(self, inner: Span) -> Bool { @start <= inner.start and inner.end <= @end }

pub fn Span.surrounds(self, inner: Span) -> Bool { @contains(inner) and inner.size() < @size() }

pub fn Span.overlaps(self, other: Span) -> Bool {
  claim if @size() > 0 and other.size() > 0 {
    result == (max(@start, other.start) < min(@end, other.end))
  }

  @start < other.end and other.start < @end
}
