# Notes

## Open questions
SPEC.md is a short brief, so these were decided here. Where there was doubt, the checker reports and doesn't rewrite.

- **Which markup do the templates use?** Markdown, with simple HTML tags, and placeholders in braces.
- **How is law quoted?** As a block quote, or in `<q>`, `<blockquote>` or `<cite>`. Words that are only in quotation marks may or may not be law, so they're checked but never rewritten.
- **If the longest match can't be fixed, may a shorter one inside it be?** No, even if the longest is under an exception. The shorter one is still reported.
- **Does a long sentence count as the longest match?** No. Only phrases compete, or nothing in a long sentence could be fixed.

## Rules that must always hold
1. Quoted law, placeholders and link addresses are never rewritten.
2. My letter changes only when I ask for fixes, and only by replacements that the style marks as safe.
3. When findings overlap, only the longest match is fixed.
4. A fix never breaks my markup, and a crash never leaves me half a letter.
5. An exception covers only its named rule and passage, and I'm told of any that isn't used.
6. A discouraged phrase is found even if emphasis or a line break interrupts it, and is reported at the line and column where I typed it.
