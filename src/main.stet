// The command line. Only this module touches files.
import cli
import io
import ./fixing
import ./markup/markup
import ./report
import ./review { Checker, Finding }
import ./selection
import ./style

// Checks letter templates against a house style. Exits with 0 if there's nothing to mend, with 1 if
// there is, and with 2 if it couldn't do its work.
data Options {
  style_file: cli.File,     // the house style
  fix: Bool,                // rewrite the letters with the fixes that are marked as safe
  only: List<cli.AnyText>,  // report and fix only this rule, named as in the style
  letters: List<cli.File>,
} where letters.size > 0, "name at least one letter"

Options is cli.Cli {
  style_file as "-s --style FILE", only as "--only RULE", letters as "LETTER"
}

table Status   | exit_code: u8 {
  clean        | 0
  has_findings | 1
  failed       | 2
}

// A letter's text, and what was found in it.
type Outcome { source: Text, findings: List<Finding> }

type IsStyleFile {}

// Every write goes through both of these, so `process`'s own claim covers the whole program.
claim never uses files except [files.read, process]
claim never uses files except [files.read, fix_file]

fn main() -> u8 {
  claim before process(_, options, _) {
    any cli.read<Options>(_, _, _, _, _) returned typed { typed.fix == options.fix }
  }

  // No letter is looked at unless the style has each named rule, and then just those are chosen.
  claim before process(checker, _, _) {
    any cli.read<Options>(_, _, _, _, _) returned typed { typed.chooses_as(checker) }
  }

  // It only exits with 0 if each letter that it looked at was clean.
  claim if result == 0 {
    process never failed and every process(_, _, _) returned status { status is :clean }
  }

  options = cli.read<Options>("plainletter") catch e { return cli.report(e) }
  house = style.parse(io.read_text(options.style_file.path())) catch e {
    return match e {
      io.Error(error) => complain(error.unquoted())
      style.InvalidStyle(bad) => complain("{options.style_file.text()}:{bad.line}: {bad.reason}")
    }
  }

  chosen = selection.of(house, options.only.map(name => name.text())) catch e {
    return complain("--only: the style has no rule named \"{e.name}\"")
  }

  checker = Checker(house, chosen)
  var exit_code = Status.clean.exit_code
  for file in options.letters {
    code = process(checker, options, file).exit_code catch e {
      complain(match e {
        io.Error(error) => error.unquoted()
        IsStyleFile(_) => "{file.text()}: this is the style file, and not a letter"
        fixing.Unbalanced(_) => "{file.text()}: left unchanged, as fixing it would break its markup"
      })
    }

    exit_code = max(exit_code, code)
  }

  exit_code
}

spec fn Options.chooses_as(self, checker: Checker) -> Bool {
  (every name in @only { checker.house.has_rule(name.text()) }) and every rule: Text {
    checker.chosen.includes(rule) == (@only.is_empty() or any name in @only { name.text() == rule })
  }
}

fn process(checker: Checker, options: Options, file: cli.File) -> Status {
  claim before fix_file(used, _) { identical(used, checker) }
  claim before check_file(used, _) { identical(used, checker) }
  claim if not options.fix { fix_file never called }
  claim if succeeds and options.fix {
    any fix_file(_, path) returned outcome { path == file.path() and outcome.is_told(file, result) }
  }

  claim if succeeds and not options.fix {
    any check_file(_, path) returned outcome {
      path == file.path() and outcome.is_told(file, result)
    }
  }

  if io.is_same_file(file.path(), options.style_file.path()) { fail IsStyleFile {} }
  outcome = if options.fix {
    fix_file(checker, file.path())
  } else {
    check_file(checker, file.path())
  }

  io.write_stdout(report.render(file.text(), outcome.source, outcome.findings))
  if outcome.findings.all(finding => finding.remedy is :fixed) { :clean } else { :has_findings }
}

// Its report was printed, and it's clean just if there's nothing left to mend.
spec fn Outcome.is_told(self, file: cli.File, status: Status) -> Bool {
  io.printed() == report.render(file.text(), @source, @findings).bytes
    and (status is :clean) == every finding in @findings { finding.remedy is :fixed }
}

fn check_file(checker: Checker, path: Path) -> Outcome {
  claim if succeeds {
    result.findings == checker.review(markup.read(result.source))
      and any io.read_text(from, _) returned source { from == path and source == result.source }
  }

  source = io.read_text(path)
  findings = checker.review(markup.read(source))
  Outcome { source, findings }
}

// The file is replaced in one step, and only if something was fixed.
fn fix_file(checker: Checker, path: Path) -> Outcome {
  claim never uses files except [io.update]
  claim io.update.calls.size <= 1
  claim if succeeds {
    every finding in checker.review(markup.read(result.source)) { result.findings.has(finding) }
  }

  var outcome: Outcome? = none
  io.update(path, contents => {
    // What's saved is the fixed text of what was read.
    claim if succeeds {
      contents?.utf8() is some(read) and result == fixing.fix(checker, markup.read(read)).text.bytes
    }

    bytes = contents else fail io.error(path, :missing)
    source = bytes.utf8() else fail io.error(path, :not_utf8)
    fixed = fixing.fix(checker, markup.read(source))
    outcome = Outcome { source: fixed.text, findings: fixed.findings }
    fixed.text.into_bytes()
  })

  outcome else panic("an update that succeeds has called its function")
}

fn complain(message: Str) -> u8 {
  io.print_error("plainletter: {message}")
  Status.failed.exit_code
}
