// A fix never takes away the mark that ends a sentence.
import server/scenarios { CommandResult, read_file }
import ./tool { after_fix, may_end_sentence, run_on, use_and_so_on, with_style }

const house_style = """
  [etc]
  avoid: etc.
  prefer: and so on
  safe: yes

  [pa]
  avoid: p.a.
  avoid: per annum
  prefer: a year
  safe: yes

  [eg]
  avoid: e.g.
  prefer: for example
  safe: yes

  [thanks]
  avoid: we thank you for your co-operation.
  prefer: thank you.
  safe: yes

  [number]
  avoid: no. of
  prefer: number of
  safe: yes

  [dept]
  avoid: dept.
  prefer: department
  safe: yes
  """

test "a phrase whose dot ends a sentence is left to the writer" with scenarios {
  letter = "You earn £9,000 p.a. Send payslips, bills etc.\n"
  with_style(house_style, () => {
    expect run_on(letter, each(" --fix", "")) == CommandResult {
      exit_code: 1,
      stdout: """
        a.md:1:17: pa: use "a year" instead of "p.a." {may_end_sentence}
        a.md:1:43: {use_and_so_on} {may_end_sentence}

        """,
    }

    expect read_file("a.md") == letter
  })
}

test "a dot that ends no sentence goes with its phrase" with scenarios {
  letter = """
    Send bills etc., and forms etc. to us.
    Send proof (bills etc.). We pay for rent, e.g. Housing Benefit.
    You earn £9,000 per annum. Call us.

    """
  with_style(house_style, () => {
    expect run_on(letter, " --fix") == CommandResult {
      stdout: """
        a.md:1:12: {use_and_so_on} [fixed]
        a.md:1:33: {use_and_so_on} [fixed]
        a.md:2:19: {use_and_so_on} [fixed]
        a.md:2:48: eg: use "for example" instead of "e.g." [fixed]
        a.md:3:17: pa: use "a year" instead of "per annum" [fixed]

        """,
    }

    expect read_file("a.md") == """
      Send bills and so on, and forms and so on to us.
      Send proof (bills and so on). We pay for rent, for example Housing Benefit.
      You earn £9,000 a year. Call us.

      """
  })
}

test "markup and brackets don't hide the end of a sentence" with scenarios {
  letter = """
    Send **bills etc.**
    We return them. (Keep forms etc.) Call us.

    - rent, fuel etc.<!-- check -->
    - food

    Send forms etc. \{\{ office }} will reply.

    """
  with_style(house_style, () => {
    expect run_on(letter, " --fix") == CommandResult {
      exit_code: 1,
      stdout: """
        a.md:1:14: {use_and_so_on} {may_end_sentence}
        a.md:2:29: {use_and_so_on} {may_end_sentence}
        a.md:4:14: {use_and_so_on} {may_end_sentence}
        a.md:7:12: {use_and_so_on} {may_end_sentence}

        """,
    }

    expect read_file("a.md") == letter
  })
}

test "a term may put back a phrase's last mark, but not one in its middle" with scenarios {
  appeal = "The answer is no. Of course you can appeal.\n"
  letter = "Give the no. of rooms. We thank you for your co-operation. {appeal}"
  with_style(house_style, () => {
    expect run_on(letter, " --fix") == CommandResult {
      exit_code: 1,
      stdout: """
        a.md:1:10: number: use "number of" instead of "no. of" [fixed]
        a.md:1:27: thanks: use "Thank you." instead of "We thank you for your co-operation." [fixed]
        a.md:1:52: number: use "number of" instead of "no. Of" {may_end_sentence}

        """,
    }

    expect read_file("a.md") == "Give the number of rooms. Thank you. {appeal}"
  })
}

test "a quoted phrase that ends a sentence is reported as quoted" with scenarios {
  letter = "The form says \"bills etc.\" Send them etc. to us, with forms etc.\n"
  with_style(house_style, () => {
    expect run_on(letter) == CommandResult {
      exit_code: 1,
      stdout: """
        a.md:1:22: {use_and_so_on} [fix by hand: it's in quotation marks or brackets]
        a.md:1:38: {use_and_so_on} [safe to fix]
        a.md:1:61: {use_and_so_on} {may_end_sentence}

        """,
    }
  })
}

test "a sentence keeps its dot before a footnote, law or another branch" with scenarios {
  letter = each(
    "You earn £9,000 p.a.* We check it.",
    "Send bills etc.†",
    "Ask the dept. We can help.",
    "Send bills etc. <cite>The Act</cite> says so.",
    `Send {% if a %}bills etc.{% else %}payslips.{% endif %} We pay.`,
  )
  with_style(house_style, () => { expect after_fix(letter) == letter })
}
