// Telling the writer's words from placeholders, logic, addresses, tables and front matter.
import server/scenarios { CommandResult, read_file, run_command, write_file }
import ./tool {
  after_fix, report_on, run_on, use_before, use_start, use_tell, use_universal_credit, with_style,
}

const house_style = """
  [prior-to]
  avoid: prior to
  prefer: before
  safe: yes

  [notify]
  avoid: notify
  prefer: tell
  safe: yes

  [commence]
  avoid: commence
  prefer: start
  safe: yes

  [additional]
  avoid: additional
  prefer: extra
  safe: yes

  [uc]
  avoid: UC
  prefer: Universal Credit
  safe: yes

  [etc]
  avoid: etc.
  prefer: and so on
  safe: yes

  [pa]
  avoid: p.a.
  avoid: per annum
  prefer: a year
  safe: yes
  """

test "a placeholder in angle brackets is one word, and isn't rewritten" with scenarios {
  letter = """
    Dear << additional name >>, we pay <%= additional amount %> prior to May.

    << Back. We commence.

    """
  with_style(house_style + "\n[long]\nmax words: 6", () => {
    expect run_on(letter, " --fix") == CommandResult {
      exit_code: 1,
      stdout: """
        a.md:1:1: long: this sentence has 7 words, and the limit is 6
        a.md:1:61: {use_before} [fixed]
        a.md:3:13: {use_start} [fixed]

        """,
    }

    expect read_file("a.md") == letter.replace("prior to", "before").replace("commence", "start")
  })
}

test "an unclosed <% is broken markup" with scenarios {
  letter = "We commence.\n\nWe pay <%= additional amount.\n"
  with_style(house_style, () => {
    expect run_on(letter, " --fix") == CommandResult {
      exit_code: 1,
      stdout: """
        a.md:1:4: {use_start} [fix by hand: the letter has broken markup or a broken exception]
        a.md:3:8: broken markup: this placeholder is never closed

        """,
    }

    expect read_file("a.md") == letter
  })
}

test "a template's comments, and logic in a tag, aren't broken markup" with scenarios {
  sound = each(
    "\{# Variables:\n - name\n - date\n#}",
    `{# from the '90s #}`,
    `<p{% if n > 1 %} class="a"{% endif %}>`,
  )
  with_style(house_style, () => { expect after_fix("{sound}\nPrior to") == "{sound}\nBefore" })
}

test "a long comment may have a brace and a dash on its first line" with scenarios {
  with_style(house_style, () => {
    a = "\{\{!-- keep the closing }} - see the ticket prior to May\n--}}\n\nPay prior to May.\n"
    b = "\{# of children} - under 16\n\nYour reference is \{claim #}.\n\nPay prior to May.\n"
    write_file("a.md", a)
    write_file("b.md", b)
    expect run_command("--style style --fix a.md b.md") == CommandResult {
      stdout: """
        a.md:4:5: {use_before} [fixed]
        b.md:5:5: {use_before} [fixed]

        """,
    }

    expect read_file("a.md") == a.replace("Pay prior to", "Pay before")
    expect read_file("b.md") == b.replace("Pay prior to", "Pay before")
  })
}

test "a block that starts after template logic is read as that block" with scenarios {
  (when, done) = (`{% if a %}`, `{% endif %}`)
  with_style(house_style, () => {
    for spared in ["{when}- > Pay per annum.{done}", "{when}[a]: p.a. (per annum){done}"] {
      expect run_on(spared, " --fix") == CommandResult {}
    }

    list = "{when}- your rent, fuel etc.{done}\n{when}- your last three payslips{done}"
    expect after_fix(list) == list
    write_file("style", "[long]\nmax words: 6")
    expect report_on(list) == ""
  })
}

test "--fix spares an address or a word that has logic or a bar in it" with scenarios {
  whole = each(
    `https://a.org/{% if a %}UC{% else %}PIP{% endif %}/claim`,
    `{% if a %}UC{% else %}PIP{% endif %}@a.org`,
    "https://a.org/\n\{%- if a -%}\n  UC\n\{%- endif %}",
    `UC {{~#if a~}} @a.org{{/if}}`,
    "https://a.org/?benefit=PIP|UC",
    `UC{% if n > 1 %}s{% endif %}`,
  )
  with_style(house_style, () => {
    expect after_fix("UC {whole} UC") == "Universal Credit {whole} Universal Credit"
  })
}

test "a bar ends a cell only in a table" with scenarios {
  letter = """
    Phone | Reply prior
    to May.

    Help | https://a.example/?b=PIP|UC

    What | When
    --- | ---
    UC|prior
    to|May

    \{% if a %}|UC|notify|\{% endif %}

    """
  with_style(house_style, () => {
    expect run_on(letter) == CommandResult {
      exit_code: 1,
      stdout: """
        a.md:1:15: {use_before} [safe to fix]
        a.md:8:1: {use_universal_credit} [safe to fix]
        a.md:11:12: {use_universal_credit} [safe to fix]
        a.md:11:15: {use_tell} [safe to fix]

        """,
    }

    expect after_fix(letter).contains("Help | https://a.example/?b=PIP|UC\n")
  })
}

test "--fix spares front matter, and nothing after it" with scenarios {
  settings = each(
    "---\n# The award letter\nsend: prior to\n---",
    "--- \nsend: prior to\n---",
    "---\nsend: prior to\n--- ",
  )
  with_style(house_style, () => {
    expect after_fix("{settings}\nPrior to\n\n---\n") == "{settings}\nBefore\n\n---\n"
  })
}

test "a phrase is found in prose that only looks like markup" with scenarios {
  letter = each(
    "<tr><td>> 16 hours</td>\n<td>prior to</td></tr>",
    `[Amount]: {{ amount }} prior to May`,
    "[Note]:\nPay prior to May",
    "Pay prior to...well, May",
    "Pay prior <ins>to</ins> May",
  )
  with_style(house_style, () => { expect report_on(letter).contains(": prior-to: ") })
}

test "among law, code, attributes and definitions, only a link's text is fixed" with scenarios {
  letter = """
    ---
    title: prior to
    ---

    <blockquote>Pay prior to June.</blockquote>

    See <cite>Acts prior to 1992</cite>, `prior to` and <a href="x" title="prior to">our guide</a>.

    ```
    prior to
    ```

    \{\{#if late}}Pay [prior to May][g].\{\{/if}}

    [g]: https://example.org "prior to"

    [^1]: > Pay prior to July.

    """
  with_style(house_style, () => {
    expect run_on(letter, " --fix") == CommandResult {
      stdout: """
        a.md:13:18: {use_before} [fixed]

        """,
    }

    expect read_file("a.md") == letter.replace("prior to May", "before May")
  })
}
