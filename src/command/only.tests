// --only reports and fixes just the rules that it names.
import server/scenarios { CommandResult, check_concurrent, read_file, run_command, write_file }
import ./tool { run_on, use_before, with_style }

const house_style = """
  [prior-to]
  avoid: prior to
  prefer: before
  safe: yes

  [commence]
  avoid: commence
  prefer: start
  safe: yes

  [padding]
  avoid: please note that
  remove: yes
  safe: yes

  [hereby]
  avoid: hereby
  note: leave it out

  [long]
  max words: 10
  """

const breaks_every_rule = """
  Payments commence prior to May.

  Please note that we hereby pay.

  Send us the form and all of your payslips prior to June.

  """

fn with_letters(scene: fn()) {
  with_style(house_style, () => {
    write_file("a.md", breaks_every_rule)
    write_file("b.md", "Work may commence.\n")
    scene()
  })
}

test "--only prints one rule's findings, and only they count" with scenarios {
  with_letters(() => {
    expect run_command("--style style --only prior-to a.md b.md") == CommandResult {
      exit_code: 1,
      stdout: """
        a.md:1:19: {use_before} [safe to fix]
        a.md:5:43: {use_before} [safe to fix]

        """,
    }

    expect run_command("--style style --only prior-to b.md" + each("", " --fix"))
      == CommandResult {}
    expect read_file("b.md") == "Work may commence.\n"
  })
}

test "--only may be repeated, in any order, and may name a limit" with scenarios {
  only = each("--only long --only hereby --only long", "--only hereby --only long")
  with_letters(() => {
    expect run_command("--style style {only} a.md") == CommandResult {
      exit_code: 1,
      stdout: """
        a.md:3:21: hereby: avoid "hereby" (leave it out)
        a.md:5:1: long: this sentence has 12 words, and the limit is 10

        """,
    }
  })
}

test "--fix with --only leaves the other rules' findings for a later run" with scenarios {
  with_letters(() => {
    expect run_command("--style style --fix --only prior-to --only padding a.md") == CommandResult {
      stdout: """
        a.md:1:19: {use_before} [fixed]
        a.md:3:1: padding: remove "Please note that" [fixed]
        a.md:5:43: {use_before} [fixed]

        """,
    }

    expect read_file("a.md") == """
      Payments commence before May.

      We hereby pay.

      Send us the form and all of your payslips before June.

      """
    expect run_command("--style style a.md") == CommandResult {
      exit_code: 1,
      stdout: """
        a.md:1:10: commence: use "start" instead of "commence" [safe to fix]
        a.md:3:4: hereby: avoid "hereby" (leave it out)
        a.md:5:1: long: this sentence has 11 words, and the limit is 10

        """,
    }
  })
}

test "a name that the style lacks stops the run before any letter" with scenarios {
  with_letters(() => {
    expect run_command("--style style --fix --only commence --only Prior-To --only x b.md no.md")
      == CommandResult {
        exit_code: 2,
        stderr: "plainletter: --only: the style has no rule named \"Prior-To\"\n",
      }

    expect read_file("b.md") == "Work may commence.\n"
    expect run_command("--style style b.md") == CommandResult {
      exit_code: 1,
      stdout: "b.md:1:10: commence: use \"start\" instead of \"commence\" [safe to fix]\n",
    }
  })
}

test "with --only, broken markup is still reported and still stops the fixes" with scenarios {
  letter = "Payments commence prior to May.\n\nDear \{name\n"
  with_letters(() => {
    write_file("c.md", letter)
    expect run_command("--style style --fix --only prior-to c.md") == CommandResult {
      exit_code: 1,
      stdout: """
        c.md:1:19: {use_before} [fix by hand: the letter has broken markup or a broken exception]
        c.md:3:6: broken markup: this placeholder is never closed

        """,
    }

    expect read_file("c.md") == letter
  })
}

test "--only takes a rule whose name starts with a dash" with scenarios {
  with_style(house_style.replace("[hereby]", "[-by]"), () => {
    expect run_on("We hereby write.\n\nReply *prior*\nto Friday.\n", " --only -by")
      == CommandResult { exit_code: 1, stdout: "a.md:1:4: -by: avoid \"hereby\" (leave it out)\n" }
  })
}

test "two runs at once, each for its own rule, lose neither's fixes" with scenarios {
  with_letters(() => {
    check_concurrent(
      "--style style --fix --only prior-to a.md",
      "--style style --fix --only commence a.md",
    )
  })
}
