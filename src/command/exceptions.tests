// A writer's exceptions, and those that are unused or broken.
import server/scenarios { CommandResult, read_file, run_command, write_file }
import ./tool { report_on, run_on, use_before, with_style }

const house_style = """
  [prior-to]
  avoid: prior to
  prefer: before
  safe: yes

  [hereby]
  avoid: hereby

  [long]
  max words: 6
  """

test "an exception silences its own rule in its own passage" with scenarios {
  with_style(house_style, () => {
    expect report_on(
      "<!-- style-off long -->\nI hereby say a b c d.\n<!-- style-on long -->\n\nA b c d e f g."
    ) == """
      a.md:2:3: hereby: avoid "hereby"
      a.md:5:1: long: this sentence has 7 words, and the limit is 6

      """
  })
}

test "unused exceptions and broken markup are reported" with scenarios {
  with_style(house_style, () => {
    expect report_on("> <!-- style-off hereby -->hereby<!-- style-on hereby -->")
      == "a.md:1:3: unused exception: no finding of hereby lies inside this passage\n"
    expect report_on("<!-- style-on long -->")
      == "a.md:1:1: broken exception: there is no \"style-off long\" before this\n"
    expect report_on("A <q>b") == "a.md:1:3: broken markup: this <q> is never closed\n"
  })
}

test "--fix leaves an excused phrase, and reports what's left" with scenarios {
  rules = """
    [prior-to]
    avoid: prior to
    prefer: before
    safe: yes

    [hereby]
    avoid: hereby

    [para]
    max sentences: 2
    note: split it
    """
  letter = """
    <!-- style-off prior-to: its title -->We hereby send Earnings Prior to Claim<!-- style-on prior-to --> prior to May.

    Sign it. Date it. Post it.

    <!-- style-off hereby -->Thank you.<!-- style-on hereby -->

    """
  with_style(rules, () => {
    write_file("a.md", letter)
    expect run_command("-s style --fix a.md") == CommandResult {
      exit_code: 1,
      stdout: """
        a.md:1:42: hereby: avoid "hereby"
        a.md:1:104: {use_before} [fixed]
        a.md:3:1: para: this paragraph has 3 sentences, and the limit is 2 (split it)
        a.md:5:1: unused exception: no finding of hereby lies inside this passage

        """,
    }

    expect read_file("a.md") == letter.replace("prior to May", "before May")
  })
}

test "an exception that's never closed stops every fix in its letter" with scenarios {
  letter = """
    Pay prior to May.

    <!-- style-off prior-to -->Pay prior to June.

    """
  with_style(house_style, () => {
    expect run_on(letter, " --fix") == CommandResult {
      exit_code: 1,
      stdout: """
        a.md:1:5: {use_before} [fix by hand: the letter has broken markup or a broken exception]
        a.md:3:1: broken exception: there is no "style-on prior-to" after this
        a.md:3:32: {use_before} [fix by hand: the letter has broken markup or a broken exception]

        """,
    }

    expect read_file("a.md") == letter
  })
}
