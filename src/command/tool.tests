// The tests in this folder run the real main on a simulated machine, with a file for each topic.
// Each file has one style, with the rules that its topic needs. These are their helpers.
import server/scenarios { CommandResult, read_file, run_command, write_file }
import /src/main

// Plays a scene on a machine that has this style in the file "style".
pub fn with_style(style: Str, scene: fn()) {
  scenarios.run(main.main, autostart: false, files: [("style", "{style}")], scene)
}

// Saves the letter as a.md, and runs the command on it. Each flag has a space before it.
pub fn run_on(letter: Str, flags: Str = "") -> CommandResult {
  write_file("a.md", letter)
  run_command("--style style a.md{flags}")
}

pub fn report_on(letter: Str) -> Text { run_on(letter).stdout }

pub fn after_fix(letter: Str) -> Text {
  write_file("a.md", letter)
  expect run_command("--style style --fix a.md").stderr == ""
  read_file("a.md") else panic("it was just written")
}

// The parts of findings that several topics expect.
pub const use_and_so_on = `etc: use "and so on" instead of "etc."`
pub const use_before = `prior-to: use "before" instead of "prior to"`
pub const use_decision = `decision: use "decision" instead of "adjudication"`
pub const use_extra = `additional: use "extra" instead of "additional"`
pub const use_start = `commence: use "start" instead of "commence"`
pub const use_tell = `notify: use "tell" instead of "notify"`
pub const use_universal_credit = `uc: use "Universal Credit" instead of "UC"`
pub const check_article = `[fix by hand: check the "a" or "an" before it]`
pub const is_quoted = "[fix by hand: it's in quotation marks or brackets]"
pub const may_end_sentence = "[fix by hand: its punctuation may end the sentence]"
