// These tests run the real main on a simulated machine.
import server/scenarios {
  CommandResult, check_all_or_nothing, check_concurrent, read_file, run_command, start_command,
  write_file,
}
import ./command/tool {
  after_fix, report_on, use_before, use_start, use_tell, use_universal_credit, with_style,
}

const house_style = """
  [prior-to]
  avoid: prior to
  prefer: before
  safe: yes

  [hereby]
  avoid: hereby

  [long]
  max words: 6
  """

const wordy = "We hereby write.\n\nReply *prior*\nto Friday.\n"

fn with_tool(scene: fn()) {
  with_style(house_style, () => {
    write_file("plain.md", "Thank you.\n")
    write_file("wordy.md", wordy)
    scene()
  })
}

test "findings are printed in order, and the letter is left alone" with scenarios {
  with_tool(() => {
    expect run_command("--style style plain.md") == CommandResult {}
    expect run_command("--style style wordy.md plain.md") == CommandResult {
      exit_code: 1,
      stdout: """
        wordy.md:1:4: hereby: avoid "hereby"
        wordy.md:3:8: prior-to: use "before" instead of "prior to" [safe to fix]

        """,
    }

    expect read_file("wordy.md") == wordy
  })
}

test "an exception silences its own rule in its own passage" with scenarios {
  with_tool(() => {
    expect report_on(
      "<!-- style-off long -->\nI hereby say a b c d.\n<!-- style-on long -->\n\nA b c d e f g."
    ) == """
      a.md:2:3: hereby: avoid "hereby"
      a.md:5:1: long: this sentence has 7 words, and the limit is 6

      """
  })
}

test "unused exceptions and broken markup are reported" with scenarios {
  with_tool(() => {
    expect report_on("> <!-- style-off hereby -->hereby<!-- style-on hereby -->")
      == "a.md:1:3: unused exception: no finding of hereby lies inside this passage\n"
    expect report_on("<!-- style-on long -->")
      == "a.md:1:1: broken exception: there is no \"style-off long\" before this\n"
    expect report_on("A <q>b") == "a.md:1:3: broken markup: this <q> is never closed\n"
  })
}

test "a letter that can't be read doesn't stop the others" with scenarios {
  with_tool(() => {
    write_file("latin.md", [u8(0xa3)])
    name = each("missing.md", "latin.md")
    ran = run_command("--style style {name} wordy.md" + each("", " --fix"))
    expect ran.exit_code == 2
    expect ran.stderr.starts_with("plainletter: {name}: ")
    expect ran.stdout.lines().size == 2
  })
}

test "a bad style or command line stops the run" with scenarios {
  with_tool(() => {
    expect run_command("--style plain.md wordy.md") == CommandResult {
      exit_code: 2,
      stderr: "plainletter: plain.md:1: expected \"setting: value\"\n",
    }

    expect run_command("--style x wordy.md")
      == CommandResult { exit_code: 2, stderr: "plainletter: x: no such file or folder\n" }
    expect run_command(each("wordy.md", "--style style")).exit_code == 2
  })
}

test "a report that's lost is a failure" with scenarios {
  with_tool(() => {
    running = start_command("--style style wordy.md")
    running.close_output()
    expect running.wait_for_exit(1m) == 2
  })
}

test "--fix applies the safe replacements, and reports positions in the new text" with scenarios {
  with_tool(() => {
    write_file("a.md", "\u{feff}*Prior* to, prior to, hereby.\r\n")
    expect run_command("--style style --fix a.md") == CommandResult {
      exit_code: 1,
      stdout: """
        a.md:1:2: prior-to: use "Before" instead of "Prior to" [fixed]
        a.md:1:11: prior-to: use "before" instead of "prior to" [fixed]
        a.md:1:19: hereby: avoid "hereby"

        """,
    }

    expect read_file("a.md") == "\u{feff}*Before*, before, hereby.\r\n"
  })
}

test "a fix that would change what's beside its phrase is left to the writer" with scenarios {
  (letter, term) = each(
    ("*prior *to May**", "before"),
    ("(prior to&nbsp;May)", "www.gov.uk"),
    ("(prior to; May)", "S&LT"),
  )
  with_tool(() => {
    write_file("style", house_style.replace("before", term))
    write_file("a.md", "{letter}\n\nprior to")
    ran = run_command("--style style --fix a.md")
    expect ran.exit_code == 1
    expect ran.stdout.lines()[0].ends_with("[fix by hand: replacing it would disturb the markup]")
    expect read_file("a.md") == "{letter}\n\n{term}"
  })
}

test "a letter is left alone if its fixes would turn it into front matter" with scenarios {
  letter = "---\nprior to\n---\n"
  with_tool(() => {
    write_file("style", house_style.replace("before", "by:"))
    write_file("a.md", letter)
    expect run_command("--style style --fix a.md") == CommandResult {
      exit_code: 2,
      stderr: "plainletter: a.md: left unchanged, as fixing it would break its markup\n",
    }

    expect read_file("a.md") == letter
  })
}

test "--fix neither rewrites the style file nor creates a letter" with scenarios {
  with_tool(() => {
    expect run_command("--style style --fix ./style x") == CommandResult {
      exit_code: 2,
      stderr: """
        plainletter: ./style: this is the style file, and not a letter
        plainletter: x: no such file or folder

        """,
    }

    expect read_file("style") == house_style and read_file("x") is none
  })
}

test "whatever fails, a letter is the old one or the fixed one" with scenarios {
  with_tool(() => {
    write_file("a.md", "Reply prior to May.")
    check_all_or_nothing("--style style --fix a.md")
  })
}

test "two runs at once act as if one ran after the other" with scenarios {
  with_tool(() => {
    check_concurrent("--style style --fix wordy.md", "--style style wordy.md" + each("", " --fix"))
  })
}

const dotted_style = """
  [etc]
  avoid: etc.
  prefer: and so on
  safe: yes

  [pa]
  avoid: p.a.
  avoid: per annum
  prefer: a year
  safe: yes

  [eg]
  avoid: e.g.
  prefer: for example
  safe: yes

  [thanks]
  avoid: we thank you for your co-operation.
  prefer: thank you.
  safe: yes

  [number]
  avoid: no. of
  prefer: number of
  safe: yes
  """

fn run_dotted(letter: Str, flag: Str) -> CommandResult {
  write_file("style", dotted_style)
  write_file("a.md", letter)
  run_command("--style style a.md{flag}")
}

test "--fix spares front matter, and nothing after it" with scenarios {
  settings = each(
    "---\n# The award letter\nsend: prior to\n---",
    "--- \nsend: prior to\n---",
    "---\nsend: prior to\n--- ",
  )
  with_tool(() => {
    expect after_fix("{settings}\nPrior to\n\n---\n") == "{settings}\nBefore\n\n---\n"
  })
}

test "--fix spares an address or a word that has logic or a bar in it" with scenarios {
  whole = each(
    `https://a.org/{% if a %}UC{% else %}PIP{% endif %}/claim`,
    `{% if a %}UC{% else %}PIP{% endif %}@a.org`,
    "https://a.org/\n\{%- if a -%}\n  UC\n\{%- endif %}",
    `UC {{~#if a~}} @a.org{{/if}}`,
    "https://a.org/?benefit=PIP|UC",
    `UC{% if n > 1 %}s{% endif %}`,
  )
  with_tool(() => {
    write_file("style", "[uc]\navoid: UC\nprefer: Universal Credit\nsafe: yes")
    expect after_fix("UC {whole} UC") == "Universal Credit {whole} Universal Credit"
  })
}

test "a block that starts after template logic is read as that block" with scenarios {
  (when, done) = (`{% if a %}`, `{% endif %}`)
  with_tool(() => {
    for spared in ["{when}- > Pay per annum.{done}", "{when}[a]: p.a. (per annum){done}"] {
      expect run_dotted(spared, " --fix") == CommandResult {}
    }

    list = "{when}- your rent, fuel etc.{done}\n{when}- your last three payslips{done}"
    expect after_fix(list) == list
    write_file("style", house_style)
    expect report_on(list) == ""
  })
}

test "a phrase is found in prose that only looks like markup" with scenarios {
  letter = each(
    "<tr><td>> 16 hours</td>\n<td>prior to</td></tr>",
    `[Amount]: {{ amount }} prior to May`,
    "[Note]:\nPay prior to May",
    "Pay prior to...well, May",
    "Pay prior <ins>to</ins> May",
  )
  with_tool(() => { expect report_on(letter).contains(": prior-to: ") })
}

test "a template's comments, and logic in a tag, aren't broken markup" with scenarios {
  sound = each(
    "\{# Variables:\n - name\n - date\n#}",
    `{# from the '90s #}`,
    `<p{% if n > 1 %} class="a"{% endif %}>`,
  )
  with_tool(() => { expect after_fix("{sound}\nPrior to") == "{sound}\nBefore" })
}

test "a line break isn't moved to where it could part a paragraph" with scenarios {
  rest = each("\{% if a %}\nMay\{% endif %}.", "<!-- check -->*Friday*.")
  with_tool(() => {
    expect after_fix("Reply prior\nto {rest}") == "Reply before {rest}"
  })
}

const agency_style = [
  ("prior-to", "prior to", "before"),
  ("notify", "notify", "tell"),
  ("commence", "commence", "start"),
  ("additional", "additional", "extra"),
  ("uc", "UC", "Universal Credit"),
  ("etc", "etc.", "and so on"),
  ("first", "1st", "first"),
  ("carers", "carer's allowance", "Carer's Allowance"),
]
  .map(((name, phrase, term)) => "[{name}]\navoid: {phrase}\nprefer: {term}\nsafe: yes\n")
  .join("\n")

fn run_agency(letter: Str, flag: Str, more_rules: Str = "") -> CommandResult {
  write_file("style", agency_style + more_rules)
  write_file("a.md", letter)
  run_command("--style style a.md{flag}")
}

test "a placeholder in angle brackets is one word, and isn't rewritten" with scenarios {
  letter = """
    Dear << additional name >>, we pay <%= additional amount %> prior to May.

    << Back. We commence.

    """
  with_tool(() => {
    expect run_agency(letter, " --fix", "\n[long]\nmax words: 6\n") == CommandResult {
      exit_code: 1,
      stdout: """
        a.md:1:1: long: this sentence has 7 words, and the limit is 6
        a.md:1:61: {use_before} [fixed]
        a.md:3:13: {use_start} [fixed]

        """,
    }

    expect read_file("a.md") == letter.replace("prior to", "before").replace("commence", "start")
  })
}

test "an unclosed <% is broken markup" with scenarios {
  letter = "We commence.\n\nWe pay <%= additional amount.\n"
  with_tool(() => {
    expect run_agency(letter, " --fix") == CommandResult {
      exit_code: 1,
      stdout: """
        a.md:1:4: {use_start} [fix by hand: the letter has broken markup or a broken exception]
        a.md:3:8: broken markup: this placeholder is never closed

        """,
    }

    expect read_file("a.md") == letter
  })
}

test "a bar ends a cell only in a table" with scenarios {
  letter = """
    Phone | Reply prior
    to May.

    Help | https://a.example/?b=PIP|UC

    What | When
    --- | ---
    UC|prior
    to|May

    \{% if a %}|UC|notify|\{% endif %}

    """
  with_tool(() => {
    expect run_agency(letter, "") == CommandResult {
      exit_code: 1,
      stdout: """
        a.md:1:15: {use_before} [safe to fix]
        a.md:8:1: {use_universal_credit} [safe to fix]
        a.md:11:12: {use_universal_credit} [safe to fix]
        a.md:11:15: {use_tell} [safe to fix]

        """,
    }

    expect after_fix(letter).contains("Help | https://a.example/?b=PIP|UC\n")
  })
}

test "a rule can't both remove and replace its phrase" with scenarios {
  with_tool(() => {
    write_file("style", "[padding]\navoid: hereby\nprefer: now\nremove: yes\nsafe: yes\n")
    expect run_command("--style style --fix wordy.md") == CommandResult {
      exit_code: 2,
      stderr: "plainletter: style:1: \"remove: yes\" can't go with \"prefer\" or a limit\n",
    }

    expect read_file("wordy.md") == wordy
  })
}

const growing_style = """
  [prior-to]
  avoid: prior to
  prefer: before
  safe: yes

  [commence]
  avoid: commence
  prefer: start
  safe: yes

  [padding]
  avoid: please note that
  remove: yes
  safe: yes

  [hereby]
  avoid: hereby
  note: leave it out

  [long]
  max words: 10
  """

const breaks_every_rule = """
  Payments commence prior to May.

  Please note that we hereby pay.

  Send us the form and all of your payslips prior to June.

  """

fn with_growing_style(scene: fn()) {
  with_tool(() => {
    write_file("style", growing_style)
    write_file("a.md", breaks_every_rule)
    write_file("b.md", "Work may commence.\n")
    scene()
  })
}

test "--only prints one rule's findings, and only they count" with scenarios {
  with_growing_style(() => {
    expect run_command("--style style --only prior-to a.md b.md") == CommandResult {
      exit_code: 1,
      stdout: """
        a.md:1:19: {use_before} [safe to fix]
        a.md:5:43: {use_before} [safe to fix]

        """,
    }

    expect run_command("--style style --only prior-to b.md" + each("", " --fix"))
      == CommandResult {}
    expect read_file("b.md") == "Work may commence.\n"
  })
}

test "--only may be repeated, in any order, and may name a limit" with scenarios {
  only = each("--only long --only hereby --only long", "--only hereby --only long")
  with_growing_style(() => {
    expect run_command("--style style {only} a.md") == CommandResult {
      exit_code: 1,
      stdout: """
        a.md:3:21: hereby: avoid "hereby" (leave it out)
        a.md:5:1: long: this sentence has 12 words, and the limit is 10

        """,
    }
  })
}

test "--fix with --only leaves the other rules' findings for a later run" with scenarios {
  with_growing_style(() => {
    expect run_command("--style style --fix --only prior-to --only padding a.md") == CommandResult {
      stdout: """
        a.md:1:19: {use_before} [fixed]
        a.md:3:1: padding: remove "Please note that" [fixed]
        a.md:5:43: {use_before} [fixed]

        """,
    }

    expect read_file("a.md") == """
      Payments commence before May.

      We hereby pay.

      Send us the form and all of your payslips before June.

      """
    expect run_command("--style style a.md") == CommandResult {
      exit_code: 1,
      stdout: """
        a.md:1:10: commence: use "start" instead of "commence" [safe to fix]
        a.md:3:4: hereby: avoid "hereby" (leave it out)
        a.md:5:1: long: this sentence has 11 words, and the limit is 10

        """,
    }
  })
}

test "a name that the style lacks stops the run before any letter" with scenarios {
  with_growing_style(() => {
    expect run_command("--style style --fix --only commence --only Prior-To --only x b.md no.md")
      == CommandResult {
        exit_code: 2,
        stderr: "plainletter: --only: the style has no rule named \"Prior-To\"\n",
      }

    expect read_file("b.md") == "Work may commence.\n"
    expect run_command("--style style b.md") == CommandResult {
      exit_code: 1,
      stdout: "b.md:1:10: commence: use \"start\" instead of \"commence\" [safe to fix]\n",
    }
  })
}

test "with --only, broken markup is still reported and still stops the fixes" with scenarios {
  letter = "Payments commence prior to May.\n\nDear \{name\n"
  with_growing_style(() => {
    write_file("c.md", letter)
    expect run_command("--style style --fix --only prior-to c.md") == CommandResult {
      exit_code: 1,
      stdout: """
        c.md:1:19: {use_before} [fix by hand: the letter has broken markup or a broken exception]
        c.md:3:6: broken markup: this placeholder is never closed

        """,
    }

    expect read_file("c.md") == letter
  })
}

test "--only takes a rule whose name starts with a dash" with scenarios {
  with_tool(() => {
    write_file("style", house_style.replace("[hereby]", "[-by]"))
    expect run_command("--style style --only -by wordy.md")
      == CommandResult { exit_code: 1, stdout: "wordy.md:1:4: -by: avoid \"hereby\"\n" }
  })
}

test "two runs at once, each for its own rule, lose neither's fixes" with scenarios {
  with_growing_style(() => {
    check_concurrent(
      "--style style --fix --only prior-to a.md",
      "--style style --fix --only commence a.md",
    )
  })
}

const benefit_style = """
  [prior-to]
  avoid: prior to
  prefer: before
  safe: yes

  [uc]
  avoid: UC
  avoid: universal credit
  prefer: Universal Credit
  safe: yes

  [credit]
  avoid: credit
  prefer: payment
  safe: yes

  [claimants]
  avoid: claimants
  prefer: people
  safe: yes

  [per]
  avoid: per
  prefer: a
  safe: yes

  [event]
  avoid: in the event of a
  prefer: after a
  safe: yes

  [padding]
  avoid: please note that
  avoid: herewith
  remove: yes
  safe: yes
  """

fn with_benefit_style(scene: fn()) {
  with_tool(() => {
    write_file("style", benefit_style)
    scene()
  })
}

test "a long comment may have a brace and a dash on its first line" with scenarios {
  with_benefit_style(() => {
    a = "\{\{!-- keep the closing }} - see the ticket prior to May\n--}}\n\nPay prior to May.\n"
    b = "\{# of children} - under 16\n\nYour reference is \{claim #}.\n\nPay prior to May.\n"
    write_file("a.md", a)
    write_file("b.md", b)
    expect run_command("--style style --fix a.md b.md") == CommandResult {
      stdout: """
        a.md:4:5: {use_before} [fixed]
        b.md:5:5: {use_before} [fixed]

        """,
    }

    expect read_file("a.md") == a.replace("Pay prior to", "Pay before")
    expect read_file("b.md") == b.replace("Pay prior to", "Pay before")
  })
}
