fn those_that(holds: fn(Char) -> Bool) -> Text {
  Text.from_chars(`"“”'‘’«»[]()„a`.char_list().filter(holds))
}

expect those_that(is_quotation_mark) == `"“”'‘’«»`
expect those_that(is_closer) == "”’»]"
expect those_that(may_close) == `"“”'‘’»]`
