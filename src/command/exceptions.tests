// A writer's exceptions, and those that are unused or broken.
import server/scenarios
import ./tool { report_on, with_style }

const house_style = """
  [prior-to]
  avoid: prior to
  prefer: before
  safe: yes

  [hereby]
  avoid: hereby

  [long]
  max words: 6
  """

test "an exception silences its own rule in its own passage" with scenarios {
  with_style(house_style, () => {
    expect report_on(
      "<!-- style-off long -->\nI hereby say a b c d.\n<!-- style-on long -->\n\nA b c d e f g."
    ) == """
      a.md:2:3: hereby: avoid "hereby"
      a.md:5:1: long: this sentence has 7 words, and the limit is 6

      """
  })
}

test "unused exceptions and broken markup are reported" with scenarios {
  with_style(house_style, () => {
    expect report_on("> <!-- style-off hereby -->hereby<!-- style-on hereby -->")
      == "a.md:1:3: unused exception: no finding of hereby lies inside this passage\n"
    expect report_on("<!-- style-on long -->")
      == "a.md:1:1: broken exception: there is no \"style-off long\" before this\n"
    expect report_on("A <q>b") == "a.md:1:3: broken markup: this <q> is never closed\n"
  })
}
