// A house style, and the reader of its file. README.md describes the format.
import ./a_or_an { Article }
import ./spelling

pub type Phrase = Text where not it.is_empty()
pub type Limit = Int where it >= 1

pub data Style { wordings: List<WordingRule> = [], limits: List<LimitRule> = [] }

// Discourages some phrases, and may name the term to use in their place, or have them removed.
pub data WordingRule {
  name: Text,
  avoided: List<Phrase>,
  preferred: Phrase? = none,
  stated_article: Article? = none,
  is_removal: Bool = false,
  is_safe: Bool = false,
  note: Text? = none,
}

// Returns the article that the preferred term takes, if that's stated or can be guessed.
pub fn WordingRule.article(self) -> Article? { @stated_article else a_or_an.guess(try @preferred) }

// Returns the small "a" or "an" that the term ends with, unless this phrase ends with it too.
pub fn WordingRule.added_article(self, phrase: Str) -> Article? {
  article = try a_or_an.last_word_of(try @preferred)
  if a_or_an.last_word_of(phrase) == article { none } else { article }
}

pub type Measure = words_in_sentence | sentences_in_paragraph
pub data LimitRule { name: Text, measure: Measure, limit: Limit, note: Text? = none }

pub data InvalidStyle { line: Int, reason: Text }

pub fn Style.has_rule(self, name: Str) -> Bool {
  @wordings.any(rule => rule.name == name) or @limits.any(rule => rule.name == name)
}

fn is_rule_name(name: Str) -> Bool {
  not name.is_empty() and name.char_list().all(c => spelling.is_word_char(c) or c is '-' | '_')
}

pub fn parse(text: Str) -> Style {
  var style = Style {}
  for section in read_sections(text) {
    if section.article is not none and section.preferred is none {
      fail invalid(section.line, "\"article\" needs \"prefer\"")
    }

    if section.is_removal == true and (section.preferred is not none or section.limit is not none) {
      fail invalid(section.line, "\"remove: yes\" can't go with \"prefer\" or a limit")
    }

    if section.avoided.is_empty() {
      style.limits.push(section.limit_rule())
    } else {
      style.wordings.push(section.wording_rule())
    }
  }

  style
}

// The settings under one [name], before it's known whether they make a rule.
type Section {
  name: Text,
  line: Int,
  avoided: List<Phrase> = [],
  preferred: Phrase? = none,
  article: Article? = none,
  is_removal: Bool? = none,
  is_safe: Bool? = none,
  limit: (Measure, Limit)? = none,
  note: Text? = none,
}

type Setting { line: Int, key: Str, value: Str }

const markup_chars = ascii_set("*_~`[]\{}<>|\\")

fn invalid(line: Int, reason: Str) -> InvalidStyle { InvalidStyle { line, reason } }

fn read_sections(text: Str) -> List<Section> {
  var sections = List<Section>(), names = Set<Text>(), phrases = Set<List<Char>>()
  for index, padded in text.trim_prefix("\u{feff}").lines() {
    line = index + 1
    content = padded.trim()
    if content.is_empty() or content.starts_with("#") { continue }

    if content.starts_with("[") {
      name = content[1..].trim_suffix("]")
      if not content.ends_with("]") or not is_rule_name(name) {
        fail invalid(line, "a rule's name is one word in brackets, such as [prior-to]")
      }

      if names.has(name) { fail invalid(line, "there is already a rule named {name}") }
      names.add(name)
      sections.push(Section { name, line })
      continue
    }

    (key, some(value)) = content.cut(':') else fail invalid(line, "expected \"setting: value\"")
    setting = Setting { line, key: key.trim(), value: value.trim() }
    edit section = sections.last() else fail invalid(line, "expected a rule's [name] first")
    section.set(setting)

    // Two rules for one phrase could disagree about its replacement.
    if setting.key == "avoid" {
      phrase = setting.phrase().char_list().map(spelling.straighten)
      if phrases.has(phrase) { fail invalid(line, "this phrase is already listed") }
      phrases.add(phrase)
    }
  }

  if sections.is_empty() { fail invalid(1, "the style has no rules") }
  sections
}

fn Section.set(edit self, setting: Setting) {
  match setting.key {
    "avoid" => @avoided.push(setting.phrase())
    "prefer" => setting.fill(edit @preferred, setting.phrase())
    "article" => setting.fill(edit @article, setting.article())
    "remove" => setting.fill(edit @is_removal, setting.yes_or_no())
    "safe" => setting.fill(edit @is_safe, setting.yes_or_no())
    "max words" => setting.fill(edit @limit, (Measure.words_in_sentence, setting.limit()))
    "max sentences" => setting.fill(edit @limit, (Measure.sentences_in_paragraph, setting.limit()))
    "note" => setting.fill(edit @note, setting.text())
    else => fail invalid(setting.line, "there is no setting named \"{setting.key}\"")
  }
}

fn Setting.fill<T>(self, edit slot: T?, take value: T) {
  if slot is not none {
    fail invalid(@line, "\"{@key}\" conflicts with an earlier line of its rule")
  }

  slot = value
}

fn Setting.text(self) -> Text {
  text = spelling.tidy(@value)
  if text.is_empty() { fail invalid(@line, "\"{@key}\" needs a value") }
  text
}

fn Setting.phrase(self) -> Phrase {
  if @value.find_in(markup_chars) is some(at) {
    fail invalid(@line, "a phrase is plain words, so it can't contain {Char(@value[at])}")
  }

  @text()
}

fn Setting.yes_or_no(self) -> Bool {
  match @value {
    "yes" => true
    "no" => false
    else => fail invalid(@line, "\"{@key}\" must be yes or no")
  }
}

fn Setting.article(self) -> Article {
  Article.from_name(@value) else fail invalid(@line, "\"{@key}\" must be a or an")
}

fn Setting.limit(self) -> Limit {
  if @value.to_int() is some(number) and number >= 1 { return number }
  fail invalid(@line, "\"{@key}\" must be a whole number above 0")
}

fn Section.wording_rule(self) -> WordingRule {
  is_safe = @is_safe == true
  if @limit is not none {
    fail invalid(@line, "a rule can't have both phrases and a limit")
  }

  is_removal = @is_removal == true
  if is_safe and @preferred is none and not is_removal {
    fail invalid(@line, "a safe rule needs \"prefer\"")
  }

  WordingRule {
    name: @name,
    avoided: @avoided,
    preferred: @preferred,
    stated_article: @article,
    is_removal,
    is_safe,
    note: @note,
  }
}

fn Section.limit_rule(self) -> LimitRule {
  if @preferred is not none or @is_safe is not none {
    fail invalid(@line, "\"prefer\" and \"safe\" need a phrase to avoid")
  }

  (measure, limit) = @limit else fail invalid(@line, "a rule needs a phrase to avoid, or a limit")
  LimitRule { name: @name, measure, limit, note: @note }
}
