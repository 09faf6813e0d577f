// These tests run the real main on a simulated machine.
import server/scenarios {
  CommandResult, check_all_or_nothing, check_concurrent, read_file, run_command, start_command,
  write_file,
}
import ./command/tool { report_on, use_before, with_style }

const house_style = """
  [prior-to]
  avoid: prior to
  prefer: before
  safe: yes

  [hereby]
  avoid: hereby

  [long]
  max words: 6
  """

const wordy = "We hereby write.\n\nReply *prior*\nto Friday.\n"

fn with_tool(scene: fn()) {
  with_style(house_style, () => {
    write_file("plain.md", "Thank you.\n")
    write_file("wordy.md", wordy)
    scene()
  })
}

test "findings are printed in order, and the letter is left alone" with scenarios {
  with_tool(() => {
    expect run_command("--style style plain.md") == CommandResult {}
    expect run_command("--style style wordy.md plain.md") == CommandResult {
      exit_code: 1,
      stdout: """
        wordy.md:1:4: hereby: avoid "hereby"
        wordy.md:3:8: prior-to: use "before" instead of "prior to" [safe to fix]

        """,
    }

    expect read_file("wordy.md") == wordy
  })
}

test "an exception silences its own rule in its own passage" with scenarios {
  with_tool(() => {
    expect report_on(
      "<!-- style-off long -->\nI hereby say a b c d.\n<!-- style-on long -->\n\nA b c d e f g."
    ) == """
      a.md:2:3: hereby: avoid "hereby"
      a.md:5:1: long: this sentence has 7 words, and the limit is 6

      """
  })
}

test "unused exceptions and broken markup are reported" with scenarios {
  with_tool(() => {
    expect report_on("> <!-- style-off hereby -->hereby<!-- style-on hereby -->")
      == "a.md:1:3: unused exception: no finding of hereby lies inside this passage\n"
    expect report_on("<!-- style-on long -->")
      == "a.md:1:1: broken exception: there is no \"style-off long\" before this\n"
    expect report_on("A <q>b") == "a.md:1:3: broken markup: this <q> is never closed\n"
  })
}

test "a letter that can't be read doesn't stop the others" with scenarios {
  with_tool(() => {
    write_file("latin.md", [u8(0xa3)])
    name = each("missing.md", "latin.md")
    ran = run_command("--style style {name} wordy.md" + each("", " --fix"))
    expect ran.exit_code == 2
    expect ran.stderr.starts_with("plainletter: {name}: ")
    expect ran.stdout.lines().size == 2
  })
}

test "a bad style or command line stops the run" with scenarios {
  with_tool(() => {
    expect run_command("--style plain.md wordy.md") == CommandResult {
      exit_code: 2,
      stderr: "plainletter: plain.md:1: expected \"setting: value\"\n",
    }

    expect run_command("--style x wordy.md")
      == CommandResult { exit_code: 2, stderr: "plainletter: x: no such file or folder\n" }
    expect run_command(each("wordy.md", "--style style")).exit_code == 2
  })
}

test "a report that's lost is a failure" with scenarios {
  with_tool(() => {
    running = start_command("--style style wordy.md")
    running.close_output()
    expect running.wait_for_exit(1m) == 2
  })
}

test "--fix applies the safe replacements, and reports positions in the new text" with scenarios {
  with_tool(() => {
    write_file("a.md", "\u{feff}*Prior* to, prior to, hereby.\r\n")
    expect run_command("--style style --fix a.md") == CommandResult {
      exit_code: 1,
      stdout: """
        a.md:1:2: prior-to: use "Before" instead of "Prior to" [fixed]
        a.md:1:11: prior-to: use "before" instead of "prior to" [fixed]
        a.md:1:19: hereby: avoid "hereby"

        """,
    }

    expect read_file("a.md") == "\u{feff}*Before*, before, hereby.\r\n"
  })
}

test "--fix neither rewrites the style file nor creates a letter" with scenarios {
  with_tool(() => {
    expect run_command("--style style --fix ./style x") == CommandResult {
      exit_code: 2,
      stderr: """
        plainletter: ./style: this is the style file, and not a letter
        plainletter: x: no such file or folder

        """,
    }

    expect read_file("style") == house_style and read_file("x") is none
  })
}

test "whatever fails, a letter is the old one or the fixed one" with scenarios {
  with_tool(() => {
    write_file("a.md", "Reply prior to May.")
    check_all_or_nothing("--style style --fix a.md")
  })
}

test "two runs at once act as if one ran after the other" with scenarios {
  with_tool(() => {
    check_concurrent("--style style --fix wordy.md", "--style style wordy.md" + each("", " --fix"))
  })
}

test "a rule can't both remove and replace its phrase" with scenarios {
  with_tool(() => {
    write_file("style", "[padding]\navoid: hereby\nprefer: now\nremove: yes\nsafe: yes\n")
    expect run_command("--style style --fix wordy.md") == CommandResult {
      exit_code: 2,
      stderr: "plainletter: style:1: \"remove: yes\" can't go with \"prefer\" or a limit\n",
    }

    expect read_file("wordy.md") == wordy
  })
}

const growing_style = """
  [prior-to]
  avoid: prior to
  prefer: before
  safe: yes

  [commence]
  avoid: commence
  prefer: start
  safe: yes

  [padding]
  avoid: please note that
  remove: yes
  safe: yes

  [hereby]
  avoid: hereby
  note: leave it out

  [long]
  max words: 10
  """

const breaks_every_rule = """
  Payments commence prior to May.

  Please note that we hereby pay.

  Send us the form and all of your payslips prior to June.

  """

fn with_growing_style(scene: fn()) {
  with_tool(() => {
    write_file("style", growing_style)
    write_file("a.md", breaks_every_rule)
    write_file("b.md", "Work may commence.\n")
    scene()
  })
}

test "--only prints one rule's findings, and only they count" with scenarios {
  with_growing_style(() => {
    expect run_command("--style style --only prior-to a.md b.md") == CommandResult {
      exit_code: 1,
      stdout: """
        a.md:1:19: {use_before} [safe to fix]
        a.md:5:43: {use_before} [safe to fix]

        """,
    }

    expect run_command("--style style --only prior-to b.md" + each("", " --fix"))
      == CommandResult {}
    expect read_file("b.md") == "Work may commence.\n"
  })
}

test "--only may be repeated, in any order, and may name a limit" with scenarios {
  only = each("--only long --only hereby --only long", "--only hereby --only long")
  with_growing_style(() => {
    expect run_command("--style style {only} a.md") == CommandResult {
      exit_code: 1,
      stdout: """
        a.md:3:21: hereby: avoid "hereby" (leave it out)
        a.md:5:1: long: this sentence has 12 words, and the limit is 10

        """,
    }
  })
}

test "--fix with --only leaves the other rules' findings for a later run" with scenarios {
  with_growing_style(() => {
    expect run_command("--style style --fix --only prior-to --only padding a.md") == CommandResult {
      stdout: """
        a.md:1:19: {use_before} [fixed]
        a.md:3:1: padding: remove "Please note that" [fixed]
        a.md:5:43: {use_before} [fixed]

        """,
    }

    expect read_file("a.md") == """
      Payments commence before May.

      We hereby pay.

      Send us the form and all of your payslips before June.

      """
    expect run_command("--style style a.md") == CommandResult {
      exit_code: 1,
      stdout: """
        a.md:1:10: commence: use "start" instead of "commence" [safe to fix]
        a.md:3:4: hereby: avoid "hereby" (leave it out)
        a.md:5:1: long: this sentence has 11 words, and the limit is 10

        """,
    }
  })
}

test "a name that the style lacks stops the run before any letter" with scenarios {
  with_growing_style(() => {
    expect run_command("--style style --fix --only commence --only Prior-To --only x b.md no.md")
      == CommandResult {
        exit_code: 2,
        stderr: "plainletter: --only: the style has no rule named \"Prior-To\"\n",
      }

    expect read_file("b.md") == "Work may commence.\n"
    expect run_command("--style style b.md") == CommandResult {
      exit_code: 1,
      stdout: "b.md:1:10: commence: use \"start\" instead of \"commence\" [safe to fix]\n",
    }
  })
}

test "with --only, broken markup is still reported and still stops the fixes" with scenarios {
  letter = "Payments commence prior to May.\n\nDear \{name\n"
  with_growing_style(() => {
    write_file("c.md", letter)
    expect run_command("--style style --fix --only prior-to c.md") == CommandResult {
      exit_code: 1,
      stdout: """
        c.md:1:19: {use_before} [fix by hand: the letter has broken markup or a broken exception]
        c.md:3:6: broken markup: this placeholder is never closed

        """,
    }

    expect read_file("c.md") == letter
  })
}

test "--only takes a rule whose name starts with a dash" with scenarios {
  with_tool(() => {
    write_file("style", house_style.replace("[hereby]", "[-by]"))
    expect run_command("--style style --only -by wordy.md")
      == CommandResult { exit_code: 1, stdout: "wordy.md:1:4: -by: avoid \"hereby\"\n" }
  })
}

test "two runs at once, each for its own rule, lose neither's fixes" with scenarios {
  with_growing_style(() => {
    check_concurrent(
      "--style style --fix --only prior-to a.md",
      "--style style --fix --only commence a.md",
    )
  })
}
