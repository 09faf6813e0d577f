// The "a" or "an" before a replaced phrase, and at the end of its term.
import server/scenarios { CommandResult, read_file }
import ./tool { check_article, run_on, use_decision, use_extra, use_universal_credit, with_style }

const house_style = """
  [decision]
  avoid: adjudication
  avoid: determination
  prefer: decision
  safe: yes

  [overpayment]
  avoid: recoverable overpayment
  prefer: overpayment
  safe: yes

  [additional]
  avoid: additional
  prefer: extra
  safe: yes

  [uc]
  avoid: UC
  prefer: Universal Credit
  article: a
  safe: yes

  [urgent]
  avoid: pressing
  prefer: urgent
  article: an
  safe: yes

  [unpaid]
  avoid: outstanding
  prefer: unpaid
  safe: yes

  [receipt]
  avoid: in receipt of an

  [per]
  avoid: per
  prefer: a
  safe: yes

  [event]
  avoid: in the event of a
  prefer: after a
  safe: yes
  """

const use_overpayment = `overpayment: use "overpayment" instead of "recoverable overpayment"`

test "--fix makes an article suit the term, and keeps its capitals" with scenarios {
  letter = """
    An adjudication is due. You have a
    recoverable overpayment and an additional bill.

    Make a UC claim for a **pressing** need. Ask for an [adjudication](https://a.example/an) now.

    A RECOVERABLE OVERPAYMENT IS DUE. Band A adjudication is late.

    """
  with_style(house_style, () => {
    expect run_on(letter, " --fix") == CommandResult {
      stdout: """
        a.md:1:3: {use_decision} [fixed]
        a.md:2:1: {use_overpayment} [fixed]
        a.md:2:20: {use_extra} [fixed]
        a.md:4:8: {use_universal_credit} [fixed]
        a.md:4:40: urgent: use "urgent" instead of "pressing" [fixed]
        a.md:4:66: {use_decision} [fixed]
        a.md:6:4: overpayment: use "OVERPAYMENT" instead of "RECOVERABLE OVERPAYMENT" [fixed]
        a.md:6:31: {use_decision} [fixed]

        """,
    }

    expect read_file("a.md") == """
      A decision is due. You have an
      overpayment and an extra bill.

      Make a Universal Credit claim for an **urgent** need. Ask for a [decision](https://a.example/an) now.

      AN OVERPAYMENT IS DUE. Band A decision is late.

      """
  })
}

test "a fix is left if its article is unknown, or has to change and can't" with scenarios {
  letter = """
    It is an outstanding bill. The outstanding bill is late.

    Band A recoverable overpayment letters are late.

    Ask for an \{% if x %}adjudication\{% else %}appeal\{% endif %} now.

    Ask for a \{% if x %}determination\{% else %}review\{% endif %} now.

    The Act speaks of <q>such an</q> adjudication.

    You are in receipt of an adjudication.

    """
  with_style(house_style, () => {
    expect run_on(letter) == CommandResult {
      exit_code: 1,
      stdout: """
        a.md:1:10: unpaid: use "unpaid" instead of "outstanding" {check_article}
        a.md:1:32: unpaid: use "unpaid" instead of "outstanding" [safe to fix]
        a.md:3:8: {use_overpayment} {check_article}
        a.md:5:22: {use_decision} {check_article}
        a.md:7:21: decision: use "decision" instead of "determination" [safe to fix]
        a.md:9:34: {use_decision} {check_article}
        a.md:11:9: receipt: avoid "in receipt of an"
        a.md:11:26: {use_decision} {check_article}

        """,
    }
  })
}

test "a term's last article has to suit the next word" with scenarios {
  with_style(house_style, () => {
    a = "We pay £12 per hour.\n\nWe pay £9 per item.\n\nWe pay £80 per **week**.\n\n"
      + "We pay £5 per \{\{ period }}.\n\nCall us in the event of a house move.\n"
    expect run_on(a, " --fix") == CommandResult {
      exit_code: 1,
      stdout: """
        a.md:1:12: per: use "a" instead of "per" [fix by hand: check the "a" or "an" after it]
        a.md:3:11: per: use "a" instead of "per" [fix by hand: check the "a" or "an" after it]
        a.md:5:12: per: use "a" instead of "per" [fixed]
        a.md:7:11: per: use "a" instead of "per" [fix by hand: check the "a" or "an" after it]
        a.md:9:9: event: use "after a" instead of "in the event of a" [fixed]

        """,
    }

    expect read_file("a.md") == a.replace("per **", "a **").replace("in the event of a", "after a")
  })
}
