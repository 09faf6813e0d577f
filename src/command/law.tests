// Quoted law is never rewritten, whether it's in a block quote, a tag or quotation marks.
import server/scenarios { CommandResult, read_file, run_command, write_file }
import ./tool { after_fix, is_quoted, run_on, use_before, use_start, use_tell, with_style }

const house_style = """
  [prior-to]
  avoid: prior to
  prefer: before
  safe: yes

  [notify]
  avoid: notify
  prefer: tell
  safe: yes

  [commence]
  avoid: commence
  prefer: start
  safe: yes

  [first]
  avoid: 1st
  prefer: (first)
  safe: yes
  """

const may_be_quoted = "[fix by hand: it may be part of the quotation above]"

test "--fix spares law, placeholders, addresses and exceptions" with scenarios {
  spared = """
    <q>prior to</q> \{\{ prior to }} [a](<prior to> "prior to")

    > prior
    to

    <!-- style-off prior-to -->prior to<!-- style-on prior-to -->
    """
  with_style(house_style + "\n[long]\nmax words: 6", () => {
    write_file("a.md", "prior to {spared} prior to")
    expect run_command("--style style --fix a.md").exit_code == 0
    expect read_file("a.md") == "before {spared} before"
  })
}

test "an indented marker below a block quote is part of its law" with scenarios {
  with_style(house_style, () => {
    a = "> The claimant shall—\n    1. tell us prior to May;\n    2. sign.\n\n"
      + "> The claimant shall—\n\t- pay prior to May.\n\n"
      + "> The claimant shall pay.\n- Write prior to June.\n"
    expect run_on(a, " --fix") == CommandResult {
      stdout: """
        a.md:9:9: {use_before} [fixed]

        """,
    }

    expect read_file("a.md") == a.replace("prior to June", "before June")
  })
}

test "words after a block quote's logic are checked, but not rewritten" with scenarios {
  letter = """
    \{% if law %}
    > You shall notify us.
    \{% else %}
    Please notify us prior to May.
    \{% endif %}
    We commence soon.

    We commence today.

    """
  with_style(house_style, () => {
    expect run_on(letter, " --fix") == CommandResult {
      exit_code: 1,
      stdout: """
        a.md:4:8: {use_tell} {may_be_quoted}
        a.md:4:18: {use_before} {may_be_quoted}
        a.md:6:4: {use_start} {may_be_quoted}
        a.md:8:4: {use_start} [fixed]

        """,
    }

    expect read_file("a.md") == letter.replace("commence today", "start today")
  })
}

test "a comment ends a block quote's law, until the next quoted line" with scenarios {
  letter = """
    > You shall notify us
    prior to the date.
    <!-- our words -->
    We commence soon.
    \{% if a %}> You shall notify them
    prior to that.\{% endif %}

    """
  with_style(house_style, () => {
    expect run_on(letter)
      == CommandResult { exit_code: 1, stdout: "a.md:4:4: {use_start} {may_be_quoted}\n" }
  })
}

test "a scriptlet bounds a block quote, and a capital goes after a bracket" with scenarios {
  quotation = "<% if x %>> You shall notify us.\n<% else %>\nPlease notify us.\n<% end %>\n\n"
  with_style(house_style, () => {
    expect run_on("{quotation}1st class is best.\n", " --fix") == CommandResult {
      exit_code: 1,
      stdout: """
        a.md:3:8: {use_tell} {may_be_quoted}
        a.md:6:1: first: use "(First)" instead of "1st" [fixed]

        """,
    }

    expect read_file("a.md") == "{quotation}(First) class is best.\n"
  })
}

test "law is left at a footnote's start, and where its first mark touches an address"
    with scenarios {
  law = each(
    "[^1]: > Pay prior to May.",
    "See legislation.gov.uk:&nbsp;&ldquo;Pay prior to May.&rdquo;",
  )
  with_style(house_style, () => {
    expect after_fix("Prior to May.[^1]\n\n{law}\n\nPrior to")
      == "Before May.[^1]\n\n{law}\n\nBefore"
  })
}

test "--fix spares a quotation that has inner quotations or several paragraphs" with scenarios {
  quotation = each(
    "“a “claimant” must, prior to the “relevant date”, apply”",
    "\"(a) one;\n\n\"(b) prior to May;\n\n\"(c) three.\"",
    "‘The parents’ income—\n\n- prior to May\n- after it.’",
    `this–"(a) prior to May"`,
  )
  with_style(house_style, () => {
    expect after_fix("Prior to {quotation} Prior to") == "Before {quotation} Before"
  })
}

test "law in quotation marks is left, however its marks are typed" with scenarios {
  with_style(house_style, () => {
    a = "The law says: \"You must tell us:\n\n"
      + "\{% if single %}\n- your own income.\"\n\{% else %}\n- your joint income prior to May.\"\n\{% endif %}\n\n"
      + "Write prior to June.\n"
    b = "The law says ‘The costs are the parents’.\n\nThey shall pay prior to May.’\n\n"
      + "Write prior to June.\n"
    c = "The law says,\"(1) Pay prior to May.\" Write prior to June.\n"
    write_file("a.md", a)
    write_file("b.md", b)
    write_file("c.md", c)
    expect run_command("--style style --fix a.md b.md c.md") == CommandResult {
      exit_code: 1,
      stdout: """
        a.md:6:21: {use_before} {is_quoted}
        a.md:9:7: {use_before} [fixed]
        b.md:3:16: {use_before} {is_quoted}
        b.md:5:7: {use_before} [fixed]
        c.md:1:23: {use_before} {is_quoted}
        c.md:1:44: {use_before} [fixed]

        """,
    }

    expect read_file("a.md") == a.replace("prior to June", "before June")
    expect read_file("b.md") == b.replace("prior to June", "before June")
    expect read_file("c.md") == c.replace("prior to June", "before June")
  })
}
