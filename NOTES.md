# Notes

## Decided
SPEC.md is a short brief, and the owner has settled these. Where there was doubt, the checker reports and doesn't rewrite.

- Templates are Markdown, with simple HTML tags, and placeholders in braces, `<% %>` or `<< >>`.
- Law is quoted as a block quote, or in `<q>`, `<blockquote>` or `<cite>`. Words that are only in quotation marks may or may not be law, so they're checked but never rewritten.
- If the longest match can't be fixed, nor is a shorter one inside it, even if the longest is under an exception. The shorter one is still reported.
- A long sentence doesn't count as the longest match. Only phrases compete, or nothing in a long sentence could be fixed.
- `--only` reports every unused exception, whichever rule it names.
- What README.md lists under "Limits" stays as it is. That includes a start that's guessed after logic or a link's edge, a line break that padding takes before an ordinary capital, and an opening apostrophe that counts as a quotation mark.

## Rules that must always hold
1. Quoted law, placeholders and link addresses are never rewritten, even by one capital, and nor are words that may be part of a block quote, or that any branch prints in quotation marks.
2. My letter changes only when I ask for fixes, and only by replacements and removals that the style marks as safe. Beyond its phrase, a fix changes only the gap, comma, colon, emphasis, capital and article that README.md describes.
3. When findings overlap, only the longest match is fixed, even if it's already spelled right or `--only` leaves its rule out.
4. A fix never breaks my markup, and a crash never leaves me half a letter.
5. An exception covers only its named rule and passage, and I'm told of any that isn't used.
6. A discouraged phrase is found even if emphasis or a line break interrupts it, and is reported at the line and column where I typed it, unless `--only` leaves its rule out or it's inside a longer match that's spelled right. In my own words it's reported even after a quotation's `{% else %}` or beside a `|`.
7. A fix never takes away the mark that ends one of my sentences, as the checker counts them.
8. A fix never leaves a sentence without the capital that it had, or a term after the wrong "a" or "an", or the next word after a term's wrong one, going by README.md's rules. The one exception is a term that's an address, which keeps its spelling.
9. A removal never loses the capital that starts one of my sentences, or joins that sentence to the line above, going by README.md's guess at where one starts.
10. With `--only`, no fix is made for a rule that I didn't name, and its findings are neither printed nor counted towards the exit code.

## Other rules that a user would notice
- A match's length is the characters that a reader sees. Of two as long, the earlier wins, and then the rule that's first in the style.
- `--fix` makes one pass, and reports positions in the rewritten letter. A finding that a fix creates or frees waits for the next run.
- Lines and columns count from 1, and columns count characters.
- Broken markup, such as an unclosed `<q>`, brace or `<%`, is reported, and stops all fixes in that letter. A placeholder has to close in its own paragraph, but `{% %}`, `{# #}` and `{{!-- --}}` needn't. They count as unclosed if they're opened again first.
- `<% %>` and `<< >>` nest as braces do, and a closer in a quoted string doesn't end one. An unclosed `<<` is text, and so is a `%>` or `>>` that closes nothing.
- If fixes would change a letter's markup only when it's read as a whole, the letter is left unchanged, and the exit code is 2.
- A quoted line is law to its end, and so are the plain lines directly below it, though they have no `>`. A list marker or another block's mark starts nothing there if it's indented by four spaces or a tab. In a list item, that's counted from where the item's text starts, as in Markdown. Anywhere else, indented text is ordinary prose.
- A block quote may start a footnote, as in `[^1]: > law`. A bare address ends at a curly or double quotation mark, even one that's typed as an entity.
- "It may be part of the quotation above" is given in place of quotation marks and every later reason, but not of a broken letter or an overlap. Broken markup in such words is reported, but they may close a brace or an element that the quotation opened.
- Front matter is YAML with at least one setting. If it has an unindented line of words with no colon, or one that starts with `|`, it's all prose.
- Where quotation marks can be read as one long quotation or as two, what's between them is reported but not fixed. So is all that follows one that's never closed in some branch of the logic, taking it that any condition may be true or false.
- A single mark after an "s" or a placeholder may be a possessive or a quotation's end. So all between ‘earnings’ and a later parents’ is left. A closing mark that closes nothing shows that the last quotation went on. In a later paragraph, a double mark doesn't if it follows a digit, and any other single mark only does after a `.`, `!` or `?`.
- A straight mark opens a quotation between punctuation and a word, a bracket or an amount, as in `says,"(1)`. One that only may, as in `says"Pay`, counts if a later mark closes it.
- A phrase doesn't match across paragraphs, list items, table cells, placeholders, logic, unknown tags or law.
- A table's dividing line has a `|`, and dashes in each cell, with or without a colon at either end. Logic and comments in it make no difference.
- Outside a table, a `|` with no spaces joins words as a `/` does. So "Phone|UC" is one word, and its "UC" is reported but not fixed.
- Curly and straight apostrophes match each other, as do all kinds of space.
- A phrase that differs from its replacement only in curly or straight apostrophes is neither reported nor changed. One that's wrong in another way gets the term's apostrophes as listed.
- A phrase isn't reported where it's part of its own rule's preferred term. It still competes, so a shorter match that overlaps it is reported but not fixed.
- An exception for a phrase that's wholly inside a right match excuses nothing, so it's reported as unused.
- A phrase that's joined to something, as in "re-commence", "claimant's" or "claimants'", or that has a comment, a tag such as `<span>` or `<ins>`, or the edge of a link in it, is reported but not fixed. It counts as joined if it would be in any branch of the template's logic, or across a tag that isn't known, such as `<sup>`.
- A replacement takes the writer's initial capital or all capitals, unless they'd change an address or an entity in it. It isn't escaped, so an entity such as `&amp;` in a preferred term is an entity in the letter.
- A phrase that starts a sentence with a digit, or with a capital that the style lists, gives its replacement an initial capital. That holds after a sign or a bracket, as in "£5 note", and if it starts one in any branch of the template's logic.
- A term's initial capital goes after any opening brackets and quotation marks, as in "(First)".
- Only spaces, line breaks, logic, opening brackets, quotation marks and `]` may stand between an article and its phrase. So "(a)" and "a:" aren't articles, and nor is the end of "n/a", "Q&A" or "type-a". One that's joined in another way, as in "yes,an", is never changed.
- The "a" or "an" that ends another fix's term counts as an article in another match. Law that ends with logic may end with either.
- Spaces, line breaks, logic, opening brackets and quotation marks may stand between a term's last article and the next word. A word in square brackets may be a field, so it isn't mine there. A term that's left for that article brings none to the next phrase.
- "A" becomes "AN" if the writer typed the phrase in capitals, and otherwise "An". It's only changed if it starts a sentence in every branch.
- Any kind of space is a gap, but a forced line break isn't. One inside a phrase stops its removal, and a plain one goes with it.
- The word after a removal may start with a sign, a bracket or a quotation mark, but the word before has to touch its gap, as "50%" does and "(it)" doesn't. Law and placeholders count as words there, and there has to be a word in every branch.
- A removed phrase that starts a sentence with a digit passes on a capital too. A capital doesn't pass to a word that's in quotation marks or square brackets, follows a sign such as `$`, or runs into a placeholder or an address. Nor does it pass to a term that's an address, so that removal is left.
- In telling a name such as "eVisa", a hyphen, an apostrophe or a digit may come before its second letter. If the next word is replaced, it's the term that counts.
- In guessing a sentence's start from a capital, "50%" is one of my words, and law, code and addresses aren't. `<span>` and the like are emphasis, `{# #}` is logic, and a line break in a comment ends the line. A phrase's first letter may follow a digit, as in "1ST OF ALL".
- Padding at the end of a line, above a phrase whose capital starts a sentence, goes with the gap before it or is left. If it's alone on its line, the sentence takes its place. A removal that would lose the line break before such a sentence in any other way is left as disturbing the markup.
- A removal only waits for the next run if the one directly before it is made.
- If emphasis ends with a removed phrase, it closes after the word before. If a link's edge or a comment parts the phrase from the gap after it, or a later line of its paragraph would be left starting with logic, a comment or code, it goes with the gap before. A removal that would empty a link, or that needs a gap which another fix takes, is left as disturbing the markup.
- At the start of a paragraph or list item, or just after logic, a removal is left as disturbing the markup if what would then come first could start raw HTML: a comment, a block's tag, an unknown tag, an element of code, or any tag that ends its line. In a heading, a cell or a `<p>`, it's made.
- Emphasis that reaches an edge of a replaced phrase takes in the whole replacement, and emphasis in its middle is dropped. If two emphases meet in it, the replacement gets the first.
- A fix isn't made if it would change the emphasis of other words, or make an address or an entity out of what's beside the phrase.
- A line break in a replaced phrase moves to a space in the replacement or just after it. With no such space, or if the new line would start with logic, a comment, code, a `|` or a block's mark, a plain newline is dropped, and a forced break stops the fix.
- A placeholder or an address counts as one word. Law and template logic count as none.
- A heading, list item or table cell ends a sentence, and counts as a paragraph. A full stop doesn't end one before a small letter, or after a title, "e.g.", "i.e.", "cf." or "vs.". After other common abbreviations, such as "no.", "Jan." and "dept.", it ends one only before a capital. A footnote sign such as `*`, `†` or `¹` after it makes no difference.
- A fix leaves a mark that would end a sentence in any branch of the template's logic, or that comes before law whose first word would start one.
- Template logic after a `.`, `!` or `?` counts as a space, so the mark can still be last in its paragraph. If only law or a lone symbol follows, the dot of "etc." still ends the sentence, and that of "e.g." doesn't.
- Closing brackets and quotation marks are ignored in asking whether a phrase and its term end with the same mark.
- A match of a rule that `--only` leaves out stands as one that isn't safe would. It takes a removed phrase's capital as it's typed, makes no removal wait, and brings no term's article. An article inside it isn't changed, and if it's padding that starts a sentence, the line break above it is kept.
- `--only` takes the next argument as its rule, even one that starts with a dash, as `-ise` does. The names are checked once the style has been read, so a bad style is reported first.
- A style is refused if it has no rules, lists a phrase twice, or has markup characters in a phrase. A replacement can't be empty. Settings that clash are refused at the line of their rule's name.
- A letter that can't be read doesn't stop the others. The style file is refused as a letter.
