// Decides which of several overlapping matches may be fixed, and which need no mending.
import ./span { Span }

// Match `rival` overlaps match `index`, and is longer, or is as long and comes first.
pub spec fn beats(matches: [Span], rival: Int, index: Int) -> Bool {
  a = matches.get(rival) else return false
  b = matches.get(index) else return false
  a.overlaps(b) and (a.size() > b.size() or (a.size() == b.size() and rival < index))
}

// Says of each match whether it's the longest of those that it overlaps.
pub fn longest(matches: [Span]) -> List<Bool> {
  require every i in 1..matches.size { matches[i - 1].start <= matches[i].start }
  claim result.size == matches.size
  claim every i in 0..matches.size {
    result[i] == every rival in 0..matches.size { not beats(matches, rival, i) }
  }

  var is_longest = List.filled(matches.size, true)
  for first in 0..matches.size {
    // Every pair whose earlier match has been visited has had its loser struck out.
    invariant every i in 0..matches.size {
      every rival in 0..matches.size {
        if beats(matches, rival, i) and min(rival, i) < first { not is_longest[i] }
      }
    }

    var second = first + 1
    while second < matches.size and matches[second].start < matches[first].end {
      invariant is_longest.size == matches.size and first < second

      // Nothing has been struck out but losers.
      invariant every i in 0..matches.size {
        is_longest[i] or any rival in 0..matches.size { beats(matches, rival, i) }
      }

      if matches[first].overlaps(matches[second]) {
        loser = if matches[second].size() > matches[first].size() { first } else { second }
        is_longest[loser] = false
      }

      second += 1
    }
  }

  is_longest
}

// Says of each match whether it's wholly inside a longer one that's right.
pub fn inside_right(matches: [Span], is_right: [Bool]) -> List<Bool> {
  require is_right.size == matches.size
  require every i in 1..matches.size { matches[i - 1].start <= matches[i].start }
  claim result.size == matches.size
  claim every i in 0..matches.size {
    if result[i] {
      any outer in 0..matches.size { is_right[outer] and matches[outer].surrounds(matches[i]) }
    }
  }

  var is_inside = List.filled(matches.size, false)
  for outer, span in matches {
    if not is_right[outer] { continue }
    var inner = matches.partition_point(other => other.start < span.start)
    while inner < matches.size and matches[inner].start < span.end {
      if span.surrounds(matches[inner]) { is_inside[inner] = true }
      inner += 1
    }
  }

  is_inside
}

// No word is rewritten by two fixes at once.
pub proof fn chosen_matches_are_apart(matches: [Span], i: Size, j: Size) {
  require every k in 1..matches.size { matches[k - 1].start <= matches[k].start }
  require i < j < matches.size
  claim if longest(matches)[i] and longest(matches)[j] { not matches[i].overlaps(matches[j]) }
}

test "the longest wins, then the first, and a loser still beats what's shorter" {
  spans: List<(Size, Size)> = [(0, 2), (0, 5), (5, 8), (6, 9), (10, 20), (19, 24), (23, 25)]
  expect longest(spans.map(((start, end)) => Span { start, end }))
    == [false, true, true, false, true, false, false]
  expect longest([]).is_empty()
}
