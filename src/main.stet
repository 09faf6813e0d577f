// The command line. Only this module touches files.
import cli
import io
import ./markup/markup
import ./report
import ./review { Checker, Finding }
import ./style

// Checks letter templates against a house style. Exits with 0 if there's nothing to mend, with 1 if
// there is, and with 2 if it couldn't do its work.
data Options {
  style_file: cli.File,  // the house style
  letters: List<cli.File>,
} where letters.size > 0, "name at least one letter"

Options is cli.Cli { style_file as "-s --style FILE", letters as "LETTER" }

table Status   | exit_code: u8 {
  clean        | 0
  has_findings | 1
  failed       | 2
}

// A letter's text, and what was found in it.
type Outcome { source: Text, findings: List<Finding> }

fn main() -> u8 {
  options = cli.read<Options>("plainletter") catch e { return cli.report(e) }
  house = style.parse(io.read_text(options.style_file.path())) catch e {
    return match e {
      io.Error(error) => complain(error.unquoted())
      style.InvalidStyle(bad) => complain("{options.style_file.text()}:{bad.line}: {bad.reason}")
    }
  }

  checker = Checker(house)
  var exit_code = Status.clean.exit_code
  for file in options.letters {
    code = process(checker, file).exit_code catch e { complain(e.unquoted()) }
    exit_code = max(exit_code, code)
  }

  exit_code
}

fn process(checker: Checker, file: cli.File) -> Status {
  outcome = check_file(checker, file.path())
  io.write_stdout(report.render(file.text(), outcome.source, outcome.findings))
  if outcome.findings.is_empty() { :clean } else { :has_findings }
}

fn check_file(checker: Checker, path: Path) -> Outcome {
  source = io.read_text(path)
  findings = checker.review(markup.read(source))
  Outcome { source, findings }
}

fn complain(message: Str) -> u8 {
  io.print_error("plainletter: {message}")
  Status.failed.exit_code
}
