# Notes

## Rules that must always hold
README.md's "Limits" lists the known cases where the program falls short of these.

1. Quoted law, placeholders and link addresses are never rewritten, even by one capital, and nor are words that may be part of a block quote, or that any branch prints in quotation marks.
2. My letter changes only when I ask for fixes, and only by replacements and removals that the style marks as safe. Beyond its phrase, a fix changes only the gap, comma, colon, emphasis, capital and article that are described below.
3. When findings overlap, only the longest match is fixed, even if it's already spelled right or `--only` leaves its rule out.
4. A fix never breaks my markup, and a crash never leaves me half a letter.
5. An exception covers only its named rule and passage, and I'm told of any that isn't used.
6. A discouraged phrase is found even if emphasis or a line break interrupts it, and is reported at the line and column where I typed it, unless `--only` leaves its rule out or it's inside a longer match that's spelled right. In my own words it's reported even after a quotation's `{% else %}` or beside a `|`.
7. A fix never takes away the mark that ends one of my sentences, as the checker counts them.
8. A fix never leaves a sentence without the capital that it had, and a removal never joins one to the line above, going by the rules below for where one starts. The one exception is a term that's an address, which keeps its spelling.
9. A fix never leaves a term after the wrong "a" or "an", or the next word after a term's wrong one, going by the rules below.
10. With `--only`, no fix is made for a rule that I didn't name, and its findings are neither printed nor counted towards the exit code.

## Other rules that a user would notice

### The command and its report
- Lines and columns count from 1, and columns count characters.
- `--fix` makes one pass, and reports positions in the rewritten letter. A removal's is the place just after the cut. A finding that a fix creates or frees waits for the next run.
- A fix that's left gives the first of these reasons that applies, with or without `--fix`: a broken letter, an overlap, the quotation above, quotation marks or brackets, a join, a sentence's end, the article before, the article after, what's left of the sentence, and disturbing the markup.
- A letter that can't be read doesn't stop the others. The style file is refused as a letter. If fixes would change a letter's markup only when it's read as a whole, the letter is left unchanged. Each of these exits with 2.
- A style is refused if it has no rules, lists a phrase twice, or has markup characters in a phrase. A replacement can't be empty. Settings that clash are refused at the line of their rule's name.
- `--only` takes the next argument as its rule, even one that starts with a dash, as `-ise` does. A name that the style lacks exits with 2 before any letter is checked, but a bad style is reported first.
- A match of a rule that `--only` leaves out stands as one that isn't safe would. It takes a removed phrase's capital as it's typed, makes no removal wait, and brings no term's article. An article inside it isn't changed, and if it's padding that starts a sentence, the line break above it is kept. An exception that it needs isn't called unused.

### Markup
- Broken markup, such as an unclosed `<q>`, brace or `<%`, is reported, and stops all fixes in that letter. A placeholder has to close in its own paragraph, but `{% %}`, `{# #}` and `{{!-- --}}` needn't. They count as unclosed if they're opened again first.
- `<% %>` and `<< >>` nest as braces do, and a closer in a quoted string doesn't end one. An unclosed `<<` is text, and so is a `%>` or `>>` that closes nothing.
- Front matter is YAML with at least one setting. If it has an unindented line of words with no colon, or one that starts with `|`, it's all prose.
- A `|` ends a cell in a line that starts with one, after any logic or comments, and in a run of non-blank lines that has a dividing line. That line has a `|`, and dashes in each cell, with or without a colon at either end. Logic and comments in it make no difference.
- Any other `|` is text, and counts as no word. With no spaces it joins words as a `/` does, so "Phone|UC" is one word, and its "UC" is reported but not fixed.
- A bare address ends at a curly or double quotation mark, even one that's typed as an entity.

### Block quotes
- A quoted line is law to its end, and so are the plain lines directly below it, though they have no `>`. A block quote may start a footnote, as in `[^1]: > law`.
- Below a quoted line, a list marker or another block's mark starts nothing if it's indented by four spaces or a tab. In a list item, that's counted from where the item's text starts, as in Markdown. Anywhere else, indented text is ordinary prose.
- From a line that starts with logic or a comment and has no `>` next, the rest of a quoted paragraph may be part of the quotation, up to the next quoted line. It's checked as a new paragraph. Broken markup in it is reported, but it may close a brace or an element that the quotation opened.

### Quotation marks
- Where marks can be read as one long quotation or as two, what's between them is reported but not fixed. So is all that follows one that's never closed in some branch of the logic, taking it that any condition may be true or false.
- A single mark after an "s" or a placeholder may be a possessive or a quotation's end. So all between ‘earnings’ and a later parents’ is left. A closing mark that closes nothing shows that the last quotation went on. In a later paragraph, a double mark doesn't if it follows a digit, and any other single mark only does after a `.`, `!` or `?`.
- A straight mark opens a quotation between punctuation and a word, a bracket or an amount, as in `says,"(1)`. One that only may, as in `says"Pay`, counts if a later mark closes it.

### Matches
- A phrase doesn't match across paragraphs, list items, table cells, placeholders, logic, unknown tags or law.
- Curly and straight apostrophes match each other, as do all kinds of space. A phrase that's wrong in more than its apostrophes gets the term's, as listed.
- A match's length is the characters that a reader sees. Of two as long, the earlier wins, and then the rule that's first in the style. Only phrases compete, and a long sentence doesn't.
- A shorter match is reported but not fixed even if the longest isn't fixed either. That may be under an exception, or be part of its own rule's preferred term, where it isn't reported but still competes.
- An exception for a phrase that's wholly inside a right match excuses nothing, so it's reported as unused.
- A phrase that's joined to something, as in "re-commence", "claimant's" or "claimants'", or that has a comment, a tag such as `<span>` or `<ins>`, or the edge of a link in it, is reported but not fixed. It counts as joined if it would be in any branch of the template's logic, or across a tag that isn't known, such as `<sup>`.

### Sentences
- A placeholder or an address counts as one word. Law and template logic count as none.
- A heading, list item or table cell ends a sentence, and counts as a paragraph. A full stop doesn't end one before a small letter, or after a title, "e.g.", "i.e.", "cf." or "vs.". After other common abbreviations, such as "no.", "Jan." and "dept.", it ends one only before a capital.
- A `.`, `!` or `?` ends a sentence where a new one begins after it, or where it's last in its paragraph, in any branch of the template's logic. So does one before law whose first word would start a sentence. A phrase is left for such a mark in "£9,000 p.a. Send", and is fixed in "etc., and", "etc. to us", "(bills etc.). We" and "e.g. Housing Benefit".
- Emphasis, comments, closing brackets, closing quotation marks and a footnote sign such as `*`, `†` or `¹` make no difference after a mark, and logic counts as a space. If only law or a lone symbol follows, the dot of "etc." still ends the sentence, and that of "e.g." doesn't.
- A phrase is fixed if that mark is its last and its term ends with the same one, apart from closing brackets and quotation marks.

### Replacements
- A replacement takes the writer's initial capital or all capitals, unless they'd change an address or an entity in it. Its initial capital goes after any opening brackets and quotation marks, as in "(First)".
- A phrase that starts a sentence with a digit, or with a capital that the style lists, gives its replacement an initial capital. That holds after a sign or a bracket, as in "£5 note", and if it starts one in any branch of the template's logic.
- A term isn't escaped, so an entity such as `&amp;` in it is an entity in the letter.
- Emphasis that reaches an edge of a replaced phrase takes in the whole replacement, and emphasis in its middle is dropped. If two emphases meet in it, the replacement gets the first.
- A line break in a replaced phrase moves to a space in the replacement or just after it. With no such space, or if the new line would start with logic, a comment, code, a `|` or a block's mark, a plain newline is dropped, and a forced break stops the fix.
- No fix is made if it would change the emphasis of other words, or make an address or an entity out of what's beside the phrase.

### "A" and "an"
- Unless its rule has `article`, a term takes "an" if it starts with a, e, i or o, and otherwise "a". No guess is made if it starts with h, u, "eu", "one", two capitals, or anything but a letter from A to Z.
- Only spaces, line breaks, logic, opening brackets, quotation marks and `]` may stand between an article and its phrase. So "(a)" and "a:" aren't articles, and nor is the end of "n/a", "Q&A" or "type-a". Law that ends with logic may end with either.
- After an article, in any branch, a removal is left, and so is a term whose article is unknown.
- A fix is also left if the article has to change, but is beyond logic, somewhere that's never rewritten, joined as in "yes,an", in another match, or at the end of another fix's term. So it is for a capital "A" that doesn't start a sentence in every branch, as in "Band A".
- An article keeps the writer's capitals. "A" becomes "AN" if the phrase was typed in capitals, and otherwise "An".
- If a term's last word is a small "a" or "an", and its phrase doesn't end with that same word, the next word has to take that article, as it's typed, by the same guess and in every branch. So "per week" becomes "a week", and "per hour" and "per item" are left. A term that's left brings no article to the next phrase.
- That next word has to be mine, and one in square brackets may be a field. Spaces, line breaks, logic, opening brackets and quotation marks may stand before it.

### Removals
- A removed phrase takes one gap with it, which is spaces of any kind or a plain line break. A forced break isn't a gap. One inside a phrase stops its removal, and a plain one goes with it.
- It goes with the gap after it if another word of its sentence follows that. At a sentence's start, a comma or colon before that gap goes too. Otherwise it goes with the gap before it if a word of its sentence comes before that, so "Send it herewith." becomes "Send it." Anywhere else it's left, as what's left may not read as a sentence.
- The word after may start with a sign, a bracket or a quotation mark, but the word before has to touch its gap, as "50%" does and "(it)" doesn't. Law and placeholders count as words there, and there has to be a word in every branch.
- A removal that directly follows another waits for the next run, but only if that other is made.
- Emphasis around only the phrase goes with it, and other words keep theirs. Emphasis that ends with the phrase closes after the word before.
- If a link's edge or a comment parts the phrase from the gap after it, or a later line of its paragraph would be left starting with logic, a comment or code, it goes with the gap before. A removal that would empty a link, or that needs a gap which another fix takes, is left as disturbing the markup.
- At the start of a paragraph or list item, or just after logic, a removal is left as disturbing the markup if what would then come first could start raw HTML: a comment, a block's tag, an unknown tag, an element of code, or any tag that ends its line. In a heading, a cell or a `<p>`, it's made.

### A removal at a sentence's start
- A phrase to remove starts a sentence wherever the checker counts a new one, and also if I typed a capital where the style lists a small first letter, even after a digit, as in "1ST OF ALL". So "Important: Please note that we pay" becomes "Important: We pay", and the same goes for the line below "Dear Sir,".
- Such a capital starts none if one of my words is directly before it on the same line, with only spaces, emphasis or comments between, as in "We **HEREBY** give". "50%" is one of my words, and placeholders, law, code and addresses aren't. `<span>` and the like are emphasis, `{# #}` is logic, and `<br>` or a line break in a comment ends the line.
- A phrase that starts a sentence never goes with the gap before it. Its capital, or one for the digit that it starts with, passes to the next word, or to that word's replacement.
- The removal is left if that capital would pass across logic or to anything that's never rewritten. That includes a word that's in quotation marks or square brackets, follows a sign such as `$`, or runs into a placeholder or an address, and a term that's an address.
- It's also left before a name such as "eVisa", whose first letter is small and whose second is a capital. A hyphen, an apostrophe or a digit may come between them. If the next word is replaced, it's the term that counts.
- Padding at the end of a line, above a phrase whose capital starts a sentence, goes with the gap before it or is left. If it's alone on its line, the sentence takes its place. A removal that would lose the line break before such a sentence in any other way is left as disturbing the markup.
