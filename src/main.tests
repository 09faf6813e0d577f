// These tests run the real main on a simulated machine, and try its command line, files and
// failures. What it does to a letter is tested in command/, by topic.
import server/scenarios {
  CommandResult, check_all_or_nothing, check_concurrent, read_file, run_command, start_command,
  write_file,
}
import ./command/tool { with_style }

const house_style = """
  [prior-to]
  avoid: prior to
  prefer: before
  safe: yes

  [hereby]
  avoid: hereby

  [long]
  max words: 6
  """

const wordy = "We hereby write.\n\nReply *prior*\nto Friday.\n"

fn with_tool(scene: fn()) {
  with_style(house_style, () => {
    write_file("plain.md", "Thank you.\n")
    write_file("wordy.md", wordy)
    scene()
  })
}

test "findings are printed in order, and the letter is left alone" with scenarios {
  with_tool(() => {
    expect run_command("--style style plain.md") == CommandResult {}
    expect run_command("--style style wordy.md plain.md") == CommandResult {
      exit_code: 1,
      stdout: """
        wordy.md:1:4: hereby: avoid "hereby"
        wordy.md:3:8: prior-to: use "before" instead of "prior to" [safe to fix]

        """,
    }

    expect read_file("wordy.md") == wordy
  })
}

test "a letter that can't be read doesn't stop the others" with scenarios {
  with_tool(() => {
    write_file("latin.md", [u8(0xa3)])
    name = each("missing.md", "latin.md")
    ran = run_command("--style style {name} wordy.md" + each("", " --fix"))
    expect ran.exit_code == 2
    expect ran.stderr.starts_with("plainletter: {name}: ")
    expect ran.stdout.lines().size == 2
  })
}

test "a bad style or command line stops the run" with scenarios {
  with_tool(() => {
    expect run_command("--style plain.md wordy.md") == CommandResult {
      exit_code: 2,
      stderr: "plainletter: plain.md:1: expected \"setting: value\"\n",
    }

    expect run_command("--style x wordy.md")
      == CommandResult { exit_code: 2, stderr: "plainletter: x: no such file or folder\n" }
    expect run_command(each("wordy.md", "--style style")).exit_code == 2
  })
}

test "a rule can't both remove and replace its phrase" with scenarios {
  with_tool(() => {
    write_file("style", "[padding]\navoid: hereby\nprefer: now\nremove: yes\nsafe: yes\n")
    expect run_command("--style style --fix wordy.md") == CommandResult {
      exit_code: 2,
      stderr: "plainletter: style:1: \"remove: yes\" can't go with \"prefer\" or a limit\n",
    }

    expect read_file("wordy.md") == wordy
  })
}

test "a report that's lost is a failure" with scenarios {
  with_tool(() => {
    running = start_command("--style style wordy.md")
    running.close_output()
    expect running.wait_for_exit(1m) == 2
  })
}

test "--fix applies the safe replacements, and reports positions in the new text" with scenarios {
  with_tool(() => {
    write_file("a.md", "\u{feff}*Prior* to, prior to, hereby.\r\n")
    expect run_command("--style style --fix a.md") == CommandResult {
      exit_code: 1,
      stdout: """
        a.md:1:2: prior-to: use "Before" instead of "Prior to" [fixed]
        a.md:1:11: prior-to: use "before" instead of "prior to" [fixed]
        a.md:1:19: hereby: avoid "hereby"

        """,
    }

    expect read_file("a.md") == "\u{feff}*Before*, before, hereby.\r\n"
  })
}

test "--fix neither rewrites the style file nor creates a letter" with scenarios {
  with_tool(() => {
    expect run_command("--style style --fix ./style x") == CommandResult {
      exit_code: 2,
      stderr: """
        plainletter: ./style: this is the style file, and not a letter
        plainletter: x: no such file or folder

        """,
    }

    expect read_file("style") == house_style and read_file("x") is none
  })
}

test "a letter is still fixed after a missing one and the style file" with scenarios {
  with_tool(() => {
    write_file("a.md", "Pay prior to May.\n")
    ran = run_command("--style style --fix missing.md style a.md")
    expect ran.exit_code == 2 and ran.stderr.contains("missing.md")
    expect ran.stdout == "a.md:1:5: prior-to: use \"before\" instead of \"prior to\" [fixed]\n"
    expect read_file("a.md") == "Pay before May.\n" and read_file("style") == house_style
  })
}

test "whatever fails, a letter is the old one or the fixed one" with scenarios {
  with_tool(() => {
    write_file("a.md", "Reply prior to May.")
    check_all_or_nothing("--style style --fix a.md")
  })
}

test "two runs at once act as if one ran after the other" with scenarios {
  with_tool(() => {
    check_concurrent("--style style --fix wordy.md", "--style style wordy.md" + each("", " --fix"))
  })
}
