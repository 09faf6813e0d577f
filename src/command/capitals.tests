// Which capitals a term gets. Those of a removed phrase are in removals.tests.
import server/scenarios { CommandResult, read_file, run_command, write_file }
import ./tool { after_fix, may_end_sentence, run_on, use_and_so_on, with_style }

const house_style = """
  [etc]
  avoid: etc.
  prefer: and so on
  safe: yes

  [first]
  avoid: 1st
  prefer: first
  safe: yes

  [site]
  avoid: our site
  prefer: gov.uk
  safe: yes
  """

test "a sentence that starts with a digit keeps its capital, and the dot before it" with scenarios {
  left = "a.md:1:12: {use_and_so_on} {may_end_sentence}"
  with_style(house_style, () => {
    expect run_on("Send bills etc. 1st class is best. Use the 1st form.\n", " --fix")
      == CommandResult {
        exit_code: 1,
        stdout: """
          {left}
          a.md:1:17: first: use "First" instead of "1st" [fixed]
          a.md:1:46: first: use "first" instead of "1st" [fixed]

          """,
      }

    expect run_command("--style style --fix a.md")
      == CommandResult { exit_code: 1, stdout: "{left}\n" }
    expect read_file("a.md") == "Send bills etc. First class is best. Use the first form.\n"
  })
}

test "the writer's capitals don't spoil a term's address or entity" with scenarios {
  term = each("www.gov.uk/claim", "by&nbsp;post")
  with_style("[where]\navoid: the usual way\nprefer: {term}\nsafe: yes", () => {
    expect after_fix("Apply: THE USUAL WAY") == "Apply: {term.replace("by", "By")}"
  })
}

test "a term that's an address keeps its spelling at a sentence's start" with scenarios {
  with_style(house_style, () => {
    write_file("a.md", "Our site is down.\n")
    expect run_command("--style style --fix a.md") == CommandResult {
      stdout: "a.md:1:1: site: use \"gov.uk\" instead of \"Our site\" [fixed]\n",
    }

    expect read_file("a.md") == "gov.uk is down.\n"
  })
}
