fn classify(text: Str) -> Text {
  line = line_at(text, 0)
  "{line.kind.name}{if line.is_list_item { " item" } else { "" }}: {text[line.content..line.end]}"
}

test "a line is classed by how it begins" {
  expect classify(" \t\r\nnext") == "blank: "
  expect classify("## Your claim") == "heading: Your claim"
  expect classify("#1 priority") == "prose: #1 priority"
  expect classify("* * *") == "rule: * * *"
  expect classify("*Please* reply") == "prose: *Please* reply"
  expect classify("  12) - Reply") == "prose item: Reply"
  expect classify("2027. Reply") == "prose: 2027. Reply"
  expect classify("1. > law") == "quote item: > law"
  expect classify("```text") == "fence: ```text"
  expect classify("```code```") == "prose: ```code```"
}

test "a paragraph ends before a blank line or another block" {
  newline = each("\n", "\r\n", "\r")
  paragraph = "one{newline}  two"
  expect paragraph_end(paragraph + newline + each("", " ", "- x", "> x", "# x", "==="), 0)
    == paragraph.size
}
