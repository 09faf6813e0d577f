// Taking padding out, and passing its capital on.
import server/scenarios { CommandResult, read_file }
import ./tool { check_article, run_on, use_decision, use_extra, use_tell, with_style }

const house_style = """
  [padding]
  avoid: hereby
  avoid: herewith
  avoid: please be advised that
  avoid: please note that
  avoid: for your information
  avoid: furthermore
  avoid: of course
  avoid: very
  avoid: I confirm that
  remove: yes
  safe: yes

  [basically]
  avoid: basically
  remove: yes
  note: it adds nothing

  [decision]
  avoid: adjudication
  avoid: determination
  prefer: decision
  safe: yes

  [notify]
  avoid: notify
  prefer: tell
  safe: yes

  [additional]
  avoid: additional
  prefer: extra
  safe: yes
  """

const may_not_read = "[fix by hand: what's left may not read as a sentence]"

test "--fix takes padding out, and passes its capital on" with scenarios {
  letter = """
    Please be advised that an adjudication was made. We hereby notify you.

    Furthermore, additional rent is due. Send the form herewith.

    If you move, please note that we stop paying. We **hereby** agree.

    For your information: £40 is due. **Please note that we pay** on Monday.

    - please note that we hereby
      accept

    """
  with_style(house_style, () => {
    expect run_on(letter, " --fix") == CommandResult {
      stdout: """
        a.md:1:1: padding: remove "Please be advised that" [fixed]
        a.md:1:3: {use_decision} [fixed]
        a.md:1:25: padding: remove "hereby" [fixed]
        a.md:1:25: {use_tell} [fixed]
        a.md:3:1: padding: remove "Furthermore" [fixed]
        a.md:3:1: {use_extra} [fixed]
        a.md:3:33: padding: remove "herewith" [fixed]
        a.md:5:14: padding: remove "please note that" [fixed]
        a.md:5:33: padding: remove "hereby" [fixed]
        a.md:7:1: padding: remove "For your information" [fixed]
        a.md:7:15: padding: remove "Please note that" [fixed]
        a.md:9:3: padding: remove "please note that" [fixed]
        a.md:9:6: padding: remove "hereby" [fixed]

        """,
    }

    expect read_file("a.md") == """
      A decision was made. We tell you.

      Extra rent is due. Send the form.

      If you move, we stop paying. We agree.

      £40 is due. **We pay** on Monday.

      - we accept

      """
  })
}

test "padding is left where the rest might not read as a sentence" with scenarios {
  letter = """
    We will, of course, pay. Please note that \{\{ name }} will call.

    Furthermore, please note that we pay. It is a very old claim.

    He said "we hereby agree". <!-- style-off padding -->We hereby agree.<!-- style-on padding -->

    Please note that \{% if a %}you\{% else %}they\{% endif %} pay. We basically agree.

    Please note that:

    """
  with_style(house_style, () => {
    expect run_on(letter) == CommandResult {
      exit_code: 1,
      stdout: """
        a.md:1:10: padding: remove "of course" {may_not_read}
        a.md:1:26: padding: remove "Please note that" {may_not_read}
        a.md:3:1: padding: remove "Furthermore" [safe to fix]
        a.md:3:14: padding: remove "please note that" {may_not_read}
        a.md:3:47: padding: remove "very" {check_article}
        a.md:5:13: padding: remove "hereby" [fix by hand: it's in quotation marks or brackets]
        a.md:7:1: padding: remove "Please note that" {may_not_read}
        a.md:7:65: basically: remove "basically" (it adds nothing)
        a.md:9:1: padding: remove "Please note that" {may_not_read}

        """,
    }
  })
}

test "a removal doesn't leave a comment at the start of a paragraph or an item" with scenarios {
  with_style(house_style, () => {
    a = "Please note that <!-- x -->*Rent* is [online](https://example.org).\n\n"
      + "- Please note that <!-- x --> we pay.\n\n"
      + "We pay. Please note that <!-- x -->*Rent* is due.\n"
    expect run_on(a, " --fix") == CommandResult {
      exit_code: 1,
      stdout: """
        a.md:1:1: padding: remove "Please note that" [fix by hand: replacing it would disturb the markup]
        a.md:3:3: padding: remove "Please note that" [fix by hand: replacing it would disturb the markup]
        a.md:5:9: padding: remove "Please note that" [fixed]

        """,
    }

    expect read_file("a.md") == a.replace("pay. Please note that ", "pay. ")
  })
}

test "padding that's typed with a capital passes it on, and keeps its line" with scenarios {
  letter = """
    Dear Sir,
    Please note that we pay rent.

    **Your payment**
    Furthermore, we pay fees.

    Important: Please note that an adjudication was made.

    \{\{ opening }} PLEASE NOTE THAT we pay tax.

    """
  with_style(house_style, () => {
    expect run_on(letter, " --fix") == CommandResult {
      stdout: """
        a.md:2:1: padding: remove "Please note that" [fixed]
        a.md:5:1: padding: remove "Furthermore" [fixed]
        a.md:7:12: padding: remove "Please note that" [fixed]
        a.md:7:14: {use_decision} [fixed]
        a.md:9:15: padding: remove "PLEASE NOTE THAT" [fixed]

        """,
    }

    expect read_file("a.md") == """
      Dear Sir,
      We pay rent.

      **Your payment**
      We pay fees.

      Important: A decision was made.

      \{\{ opening }} We pay tax.

      """
  })
}

test "padding that's typed with a capital is left where any sentence's start would be"
    with scenarios {
  letter = """
    Dear Sir,
    Please note that \{\{ name }} is paid.

    **Your payment**
    Please note that:

    - we pay

    Your ref: \{\{ ref }}<br>Furthermore, we pay.

    """
  with_style(house_style, () => {
    expect run_on(letter) == CommandResult {
      exit_code: 1,
      stdout: """
        a.md:2:1: padding: remove "Please note that" {may_not_read}
        a.md:5:1: padding: remove "Please note that" {may_not_read}
        a.md:9:24: padding: remove "Furthermore" [safe to fix]

        """,
    }
  })
}

test "a capital starts no sentence just after a word, or if the style lists it" with scenarios {
  letter = """
    # Documents Enclosed Herewith

    We **HEREBY** give notice, and we
    hereby give thanks.

    As you asked, I confirm that we pay.

    """
  with_style(house_style, () => {
    expect run_on(letter, " --fix") == CommandResult {
      stdout: """
        a.md:1:21: padding: remove "Herewith" [fixed]
        a.md:3:4: padding: remove "HEREBY" [fixed]
        a.md:4:1: padding: remove "hereby" [fixed]
        a.md:6:15: padding: remove "I confirm that" [fixed]

        """,
    }

    expect read_file("a.md") == """
      # Documents Enclosed

      We give notice, and we
      give thanks.

      As you asked, we pay.

      """
  })
}

test "no capital passes to a name such as eVisa" with scenarios {
  with_style(house_style, () => {
    a = "Please note that eVisas count.\n\nPlease note that visas count.\n\n"
      + "We send herewith eVisa details.\n"
    expect run_on(a, " --fix") == CommandResult {
      exit_code: 1,
      stdout: """
        a.md:1:1: padding: remove "Please note that" [fix by hand: what's left may not read as a sentence]
        a.md:3:1: padding: remove "Please note that" [fixed]
        a.md:5:9: padding: remove "herewith" [fixed]

        """,
    }

    expect read_file("a.md")
      == a.replace("Please note that visas", "Visas").replace("herewith ", "")
  })
}
