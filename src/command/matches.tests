// Matches that overlap, are already right, or are only part of a word.
import server/scenarios { CommandResult, read_file, run_command, write_file }
import ./tool { is_quoted, run_on, use_before, with_style }

const house_style = """
  [uc]
  avoid: UC
  avoid: universal credit
  prefer: Universal Credit
  safe: yes

  [credit]
  avoid: credit
  prefer: payment
  safe: yes

  [carers]
  avoid: carer's allowance
  prefer: Carer's Allowance
  safe: yes

  [claimants]
  avoid: claimants
  prefer: people
  safe: yes
  """

test "a shorter rule leaves a name that's spelled right" with scenarios {
  with_style(house_style, () => {
    a = "Your Universal Credit is due.\n\nYour UC is due.\n\nYour credit is due.\n"
    expect run_on(a, " --fix") == CommandResult {
      stdout: """
        a.md:3:6: uc: use "Universal Credit" instead of "UC" [fixed]
        a.md:5:6: credit: use "payment" instead of "credit" [fixed]

        """,
    }

    expect read_file("a.md") == a.replace("UC", "Universal Credit").replace("credit", "payment")
  })
}

test "--only doesn't lay a right name open to a shorter rule" with scenarios {
  with_style(house_style, () => {
    write_file("a.md", "Your Universal *Credit* is due.\n")
    expect run_command("--style style --only credit a.md" + each("", " --fix")) == CommandResult {}
  })
}

test "a right name isn't reported for its curly apostrophe" with scenarios {
  letter = "You get Carer’s Allowance, not carer’s allowance. CARER’S ALLOWANCE is paid weekly.\n"
  with_style(house_style, () => {
    expect run_on(letter, " --fix") == CommandResult {
      stdout: """
        a.md:1:32: carers: use "Carer's Allowance" instead of "carer’s allowance" [fixed]

        """,
    }

    expect read_file("a.md") == letter.replace("carer’s allowance", "Carer's Allowance")
  })
}

test "a plural possessive is left to the writer" with scenarios {
  with_style(house_style, () => {
    a = "We protect claimants' rights.\n\nWe pay claimants.\n"
    b = "We protect claimants’ homes.\n\nThe form says ‘all claimants’ here.\n"
    write_file("a.md", a)
    write_file("b.md", b)
    expect run_command("--style style --fix a.md b.md") == CommandResult {
      exit_code: 1,
      stdout: """
        a.md:1:12: claimants: use "people" instead of "claimants" [fix by hand: it's joined to something else]
        a.md:3:8: claimants: use "people" instead of "claimants" [fixed]
        b.md:1:12: claimants: use "people" instead of "claimants" [fix by hand: it's joined to something else]
        b.md:3:20: claimants: use "people" instead of "claimants" {is_quoted}

        """,
    }

    expect read_file("a.md") == a.replace("pay claimants", "pay people")
    expect read_file("b.md") == b
  })
}

test "a shorter match gives way to a longer one, a rule's own term and a right name"
    with scenarios {
  rules = """
    [event]
    avoid: in the event that
    prefer: if
    safe: yes

    [the-event]
    avoid: the event
    prefer: what happened
    safe: yes

    [wtc]
    avoid: tax credit
    prefer: Working Tax Credit
    safe: yes

    [uc]
    avoid: universal credit
    prefer: Universal Credit
    safe: yes

    [credit]
    avoid: credit
    prefer: payment
    safe: yes
    """
  letter = """
    Call in the event that you move.

    You get Working Tax Credit.

    You get <!-- style-off credit -->Universal Credit<!-- style-on credit --> too.

    """
  with_style(rules, () => {
    expect run_on(letter) == CommandResult {
      exit_code: 1,
      stdout: """
        a.md:1:6: event: use "if" instead of "in the event that" [safe to fix]
        a.md:1:9: the-event: use "what happened" instead of "the event" [fix by hand: it overlaps a match that's at least as long]
        a.md:3:21: credit: use "Payment" instead of "Credit" [fix by hand: it overlaps a match that's at least as long]
        a.md:5:9: unused exception: no finding of credit lies inside this passage

        """,
    }

    expect read_file("a.md") == letter
  })
}

test "a term that no avoid matches isn't spared, and a phrase's own capital goes to any"
    with scenarios {
  rules = """
    [prior-to]
    avoid: prior to
    prefer: before
    safe: yes

    [uc]
    avoid: UC
    prefer: Universal Credit
    safe: yes

    [credit]
    avoid: credit
    prefer: payment
    safe: yes

    [evisa]
    avoid: digital status
    prefer: eVisa
    safe: yes
    """
  letter = """
    Your Universal Credit is due.

    Digital status counts.

    We count ‘earnings’ prior to tax.

    Your parents’ pay counts prior to May.

    """
  with_style(rules, () => {
    expect run_on(letter, " --fix") == CommandResult {
      exit_code: 1,
      stdout: """
        a.md:1:16: credit: use "Payment" instead of "Credit" [fixed]
        a.md:3:1: evisa: use "EVisa" instead of "Digital status" [fixed]
        a.md:5:21: {use_before} {is_quoted}
        a.md:7:26: {use_before} [fixed]

        """,
    }

    expect read_file("a.md")
      == letter
        .replace("Credit", "Payment")
        .replace("Digital status", "EVisa")
        .replace("prior to May", "before May")
  })
}
