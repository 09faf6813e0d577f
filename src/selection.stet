// Which of a style's rules a run reports and fixes. The others are still looked for, since their
// matches may outrank a chosen rule's, start a sentence, or be what an exception is there for.
import ./style { Style }

pub type Selection = all | only(Set<Text>)

pub data UnknownRule { name: Text }

pub fn Selection.includes(self, rule: Str) -> Bool {
  match self {
    :all => true
    :only(names) => names.has(rule)
  }
}

// With no names, every rule is chosen.
pub fn of(house: Style, names: [Text]) -> Selection {
  claim succeeds == every name in names { house.has_rule(name) }
  claim if succeeds {
    every rule: Text {
      result.includes(rule) == (names.is_empty() or names.has(rule))
    }
  }

  if names.first_where(name => not house.has_rule(name)) is some(name) { fail UnknownRule { name } }
  if names.is_empty() { :all } else { :only(Set.of(names)) }
}

fn house() -> Style {
  style.parse("[a]\navoid: a\n[b]\navoid: b\n[long]\nmax words: 1")
}

test "phrase rules and limits are chosen by name, in any order" {
  chosen = of(house(), each<List<Text>>(["a", "long"], ["long", "a", "long"]))
  expect ["a", "b", "long"].map(rule => chosen.includes(rule)) == [true, false, true]
  expect of(house(), []) == :all
}

test "the first name that isn't spelled as in the style is refused" {
  name = each("A", "lon", " a", "a,b", "")
  expect of(house(), ["b", name, "c"]) fails UnknownRule { name }
}
