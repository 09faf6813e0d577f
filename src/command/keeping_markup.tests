// A fix leaves the markup around it as it was, or isn't made.
import server/scenarios { CommandResult, read_file, run_command, write_file }
import ./tool { after_fix, run_on, use_before, with_style }

const house_style = """
  [prior-to]
  avoid: prior to
  prefer: before
  safe: yes
  """

test "a line break isn't moved to where it could part a paragraph" with scenarios {
  rest = each("\{% if a %}\nMay\{% endif %}.", "<!-- check -->*Friday*.")
  with_style(house_style, () => {
    expect after_fix("Reply prior\nto {rest}") == "Reply before {rest}"
  })
}

test "a fix that would change what's beside its phrase is left to the writer" with scenarios {
  (letter, term) = each(
    ("*prior *to May**", "before"),
    ("(prior to&nbsp;May)", "www.gov.uk"),
    ("(prior to; May)", "S&LT"),
  )
  with_style(house_style.replace("before", term), () => {
    write_file("a.md", "{letter}\n\nprior to")
    ran = run_command("--style style --fix a.md")
    expect ran.exit_code == 1
    expect ran.stdout.lines()[0].ends_with("[fix by hand: replacing it would disturb the markup]")
    expect read_file("a.md") == "{letter}\n\n{term}"
  })
}

test "a letter is left alone if its fixes would turn it into front matter" with scenarios {
  letter = "---\nprior to\n---\n"
  with_style(house_style.replace("before", "by:"), () => {
    expect run_on(letter, " --fix") == CommandResult {
      exit_code: 2,
      stderr: "plainletter: a.md: left unchanged, as fixing it would break its markup\n",
    }

    expect read_file("a.md") == letter
  })
}

test "a fix keeps emphasis, line endings and a byte-order mark" with scenarios {
  letter = "\u{feff}Pay £5 **prior** to May.\r\n\r\n*Pay prior* **to June**.\r\n\r\n"
    + "Pay prior\r\nto July, or prior&nbsp;to August.\r\n"
  with_style(house_style, () => {
    expect run_on(letter, " --fix") == CommandResult {
      stdout: """
        a.md:1:10: {use_before} [fixed]
        a.md:3:6: {use_before} [fixed]
        a.md:5:5: {use_before} [fixed]
        a.md:6:10: {use_before} [fixed]

        """,
    }

    expect read_file("a.md")
      == "\u{feff}Pay £5 **before** May.\r\n\r\n*Pay before* **June**.\r\n\r\n"
        + "Pay before\r\nJuly, or before August.\r\n"
  })
}
