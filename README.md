# Plain Language Letter Checker

`plainletter` helps a welfare agency write letters that people understand on the first reading. It checks letter templates against a house style of discouraged phrases, preferred terms and sentence limits, and says where each problem is. It can also make the replacements and removals that the style marks as safe. It reads through markup, leaves quoted law and placeholders alone, and lets a writer suspend a rule for one passage.

## Checking and fixing a letter

From the top of this project, build the command:

```sh
stet build -o tmp/plainletter
```

Then check the sample letter against the sample style. Each finding gives the file, the line, the column and the rule.

```console
$ tmp/plainletter --style examples/house.style examples/award.md
examples/award.md:3:4: hereby: avoid "hereby" (leave it out)
examples/award.md:3:24: benefit-name: use "Universal Credit" instead of "UC" [safe to fix]
examples/award.md:3:58: prior-to: use "before" instead of "prior to" [safe to fix]
examples/award.md:9:37: in-order-to: use "to" instead of "in order to" [safe to fix]
examples/award.md:11:1: unused exception: no finding of long-sentence lies inside this passage
```

You can name as many letters as you like. The command exits with 0 if there's nothing left to mend, with 1 if there is, and with 2 if it couldn't do its work.

`--fix` rewrites the letters in place, and lists what it fixed and what's left. It [can get some things wrong](#limits), so try it on a copy:

```console
$ cp examples/award.md tmp/award.md
$ tmp/plainletter --style examples/house.style --fix tmp/award.md
tmp/award.md:3:4: hereby: avoid "hereby" (leave it out)
tmp/award.md:3:24: benefit-name: use "Universal Credit" instead of "UC" [fixed]
tmp/award.md:3:72: prior-to: use "before" instead of "prior to" [fixed]
tmp/award.md:9:37: in-order-to: use "to" instead of "in order to" [fixed]
tmp/award.md:11:1: unused exception: no finding of long-sentence lies inside this passage
```

When a safe fix can't be made in some place, its finding says `[fix by hand: …]`, with the reason.

`--only RULE` reports, fixes and counts just that rule, which may be a phrase rule or a limit. You can repeat it to name several, spelled exactly as in the style. Broken markup and broken or unused exceptions are still reported and still count, whichever rule they name.

## Writing a style

Each rule is a `[name]` with settings below it. A line that starts with `#` is a comment.

```ini
[prior-to]
avoid: prior to
avoid: in advance of
prefer: before
safe: yes

[padding]
avoid: please note that
remove: yes
safe: yes

[long-sentence]
max words: 25
```

| Setting | Meaning |
|-|-|
| `avoid` | This is a discouraged phrase, which matches whole words. Repeat it to list several. A small letter matches either case, and a capital only a capital, so `IS` leaves "is" alone. |
| `prefer` | This is the term to use instead, if there is one. |
| `article` | This is `a` or `an`, whichever the term takes. It needs `prefer`. Without it, the checker guesses from the term's spelling. |
| `remove` | `yes`, in place of `prefer`, says that the phrase should be left out. |
| `safe` | `yes` lets `--fix` put the term in, or take the phrase out. |
| `max words` | A sentence may have this many words. |
| `max sentences` | A paragraph may have this many sentences. |
| `note` | This advice is printed with each finding. |

A rule has either phrases or one limit. Of matches that overlap, only the longest is fixed. One that's already spelled as its preferred term competes too, and a shorter phrase wholly inside it isn't reported.

A fix mends a sentence's capital and the "a" or "an" before its term, but no other grammar. So "An adjudication" becomes "A decision", and "Furthermore, rent is due" becomes "Rent is due". A fix is left to you if it would take away a sentence's end, need an article that isn't known, or leave a fragment, as in "We will, of course, pay". NOTES.md has the exact rules.

## Writing a letter

A letter is UTF-8 Markdown, and may have simple HTML tags.

| What | Written as | How it's treated |
|-|-|-|
| Emphasis and line breaks | `*a*`, `**a**`, `_a_`, `<b>a</b>`, `<span>`, `<ins>` and the like, a newline, `<br>` | Read through |
| Quoted law | `> a block quote`, `<q>`, `<blockquote>`, `<cite>` | Not checked or rewritten |
| Placeholders and logic | Anything in braces: `{name}`, `{{ name }}`, `{% if late %}`. Also `<%= name %>` and `<< name >>` | Not checked or rewritten |
| Link addresses | `[text](address)`, `[label]: address`, `href`, a bare web or mail address | Not checked or rewritten, though a link's text is |
| Code, comments, front matter | Backticks, `<!-- -->`, settings between `---` lines at the top | Not checked or rewritten |
| What might be law or a field | `"quotation marks"`, `[square brackets]`, `$name`, and the rest of a block quote's paragraph below a line of logic or a comment | Checked, but not rewritten |

### Exceptions

Two comments suspend one rule for the passage between them, which may be a word or many paragraphs. The reason is optional.

```html
<!-- style-off prior-to: its printed title -->Earnings Prior to Claim<!-- style-on prior-to -->
```

The whole phrase, sentence or paragraph has to be inside. An exception that excuses nothing is reported. So is one that's never closed or names no known rule, and then nothing in that letter is fixed until it's mended.

## Limits

### Where `--fix` can harm a letter without warning

Read the changes before you send a fixed letter, and look for these.

- **A link's address can change.** The words inside `{% set page %}…{% endset %}` or `{% capture %}` are fixed as your own, even if an address is built from them.
- **An exception in another kind of comment is ignored,** so its passage is rewritten. That goes for `{# style-off … #}` and `<!--- style-off … --->`.
- **A term with an address or an entity in it can grow with each run.** A rule that prefers "GOV.UK website" to "website" turns the right term into "GOV.UK GOV.UK website".
- **A name can be rewritten.** A preferred term is safe from shorter rules only if an `avoid` matches it. With just `avoid: UC`, a rule for "credit" still rewrites "Universal Credit", so add `avoid: universal credit`.
- **Some quotations, fields and settings are taken for your words.** They are `„…“`, `((name))`, `*|name|*`, `<?= name ?>`, and front matter between `+++` lines or below a comment.
- **The layout can change.** A line break that moves in front of "2026." can split a list item and start a new list. Padding at a line's end may take the line break before an ordinary capital, even one that an earlier run passed on, so "Form sent herewith" and "We pay" become one line. A heading may be fixed though a `#` link points to it.
- **A sentence can lose its full stop.** The checker misses an end before a small letter, after a title ("Mill Dr. We"), and where a number or a placeholder follows a common abbreviation (`5 Jan. {{ office }}`). A fix may then take that mark away.
- **A replacement can lose a sentence's capital,** so that "NINO is needed" becomes "national insurance number is needed". That happens after a footnote (`[^1]` or `<sup>`), law that ends inside emphasis or brackets, "Dear Sir,", "Important:", "(a)", "…", "MS.", `<br>`, an image's line or a second `<section>`. A term that's an address keeps its spelling too, as in "gov.uk is down".
- **A removal can lose one too,** where the checker counts no new sentence. That happens if the style lists the capital or a digit stands for it ("I confirm that", "1st of all"), or just after a word on the same line ("**Important** Please note that").
- **A capital can be wrong.** A phrase's own capital still makes "EVisa". A removal's makes "(A)" of the label "(a)", and "FInal" of "ﬁnal" with a ligature. One that's only for show passes on after a placeholder, logic or a link's edge, so `{{ name }} HEREBY gives` becomes `{{ name }} Gives`. A term can get one after an image with no alt text. Listing both `dob` and `DOB` reports "DOB" twice, and puts its term in capitals.
- **An article can be wrong.** The guess fails for "X-ray" and "once-only", so state theirs with `article`. A label is taken for an article, so "part a in the event that" can become "part an if".
- **Stray text can be left.** A removal just after logic or `{# #}` can leave "Send it ." A term's full stop can be doubled, as in "etc..", and "7–14 days" can become "7–two weeks". A `# comment` after a value in the style is part of that value, and goes into the letter.

### Where words aren't checked

- Words are skipped between a `<` and a `>` that only look like a tag, as in "<pension age … >£6,000". So are the word after an address and `&nbsp;`, all from `{# of children}` to a later `#}`, and an `<h2>` directly below a block quote.
- A UTF-16 letter that has only ASCII and no byte-order mark passes with no findings.
- A rule that can never match is accepted, such as one for an address or one with `&amp;` in its phrase. A rule for "benefit" misses "beneﬁt" with a ligature.
- If you give `--style` twice, only the last counts.

### Where a report is wrong, or a fix is missed

- Sentences' lengths can be wrong. A missed end, as after a footnote or law in emphasis, runs two together, and an image with no alt text parts one. A word with a tag or logic in it, such as `1<sup>st</sup>`, counts twice, and the words of all branches add up.
- The dot of "incl. VAT" is taken for a sentence's end, so that phrase is left for you.
- Some apostrophes count as quotation marks, and nothing after one is fixed until another mark closes it. They are a straight or opening one at a word's start ("the '90s"), and a straight one after punctuation or logic ("child(ren)'s").
- A tag whose `>` starts a line is called broken, which stops that letter's fixes, and the words after that `>` aren't checked.
- Go's `{{ if }}` counts as a placeholder, and not as logic. So does `<% if %>`, except that a `<% %>` that doesn't start with `<%=` counts as logic in deciding where a block quote starts and ends.
- After `--fix`, a second hard link to the letter keeps the old text.

## What's proved and what's tested

Some rules are proved, one is checked each time that letters are fixed, and the rest are only tested. `stet prove --thorough` runs the proofs, and `stet test --thorough --scripts` runs the tests.

### Proved

These hold for every input, in any run that doesn't crash. They start from what the checker recognized in a letter: its markup, phrases, sentences, exceeded limits and exception marks. **Recognizing and collecting those is only tested.** So law that it mistakes for your own words can be rewritten, and words that it mistakes for markup aren't checked. "Limits" has the known cases of both.

These are proved of fixes:
- Without `--fix`, no file is written. With it, what's saved has every fix that a check would offer, and no other change.
- No fix touches quoted law, words that may be part of a block quote, a placeholder, a link address, code or a comment, even to change a capital or an article. Law here means a block quote, `<q>`, `<blockquote>` or `<cite>`. Sparing words in quotation marks is only tested.
- Each fix is for a match of a rule that's marked as safe, and that you named if you gave `--only`. No exception covers that match, and the letter has no broken markup or broken exception.
- Of two matches that overlap, at most one is fixed, and never the shorter, whichever rules they belong to. That includes a match that's already spelled as its preferred term.
- A replacement covers only its phrase, closing emphasis marks just after it, and at most one run of spaces or line break after those. If it covers such a gap, it puts one back. Besides that, it may only add an "n" after one "a", or take one away.
- What it puts there is that rule's preferred term, as listed, with an initial capital or in capitals. Line breaks may stand for the term's spaces, and the only other additions are that gap and emphasis marks from the text that it replaces.
- A phrase is only removed if its rule says so. The cut covers the phrase, emphasis marks at its edges, and either the gap before it, or the gap after it and any comma or colon before that gap. It puts back only emphasis marks that it covered, and the gap before if it covered both. Besides that, it may only make one character a capital.
- A fix's marks leave each kind of emphasis, in Markdown or HTML, as deeply open as it was.
- A fix doesn't lose a `.`, `!` or `?` that ends a sentence. A phrase with such a mark is only fixed if it and its term both end with that mark, apart from closing brackets and quotation marks.

These are proved of the report:
- An exception's passage runs from a `style-off` to a `style-on` for its rule. It excuses a finding exactly when it names that rule and its passage holds the finding.
- Every match and exceeded limit is printed, unless an exception excuses it, `--only` leaves its rule out, or the phrase is already spelled as its preferred term, is wholly inside a longer match that is, or is part of its own rule's term.
- Every unused exception, broken exception and piece of broken markup is printed, with or without `--only`.
- A check finds nothing besides those. After `--fix`, all that a check would find in the new text is printed.
- A phrase is never reported if it differs from the replacement that it would get only in curly or straight apostrophes.
- Each finding's line and column are counted correctly.
- The command exits with 0 only if no letter that it went through failed or has anything left that a check would print.
- No letter is checked or changed unless the style has every rule that `--only` names.

### Checked on every run of `--fix`

The new text is read again before it's saved. With the changed words cut out of both, it has to have the same markup as the old, in the same order: blocks, links, law, placeholders, bare addresses, entities, line breaks, unpaired marks, and Markdown and HTML emphasis. If it doesn't, the letter is left unchanged. The checker reads both texts in its own way, so it can miss a change that your Markdown renderer would show.

### Only tested

- Reading is only tested. That covers the style file, the markup, where a block quote, a placeholder, a table or a quotation ends, what each branch of a template prints, finding phrases, and tracing each character back to where it was typed.
- So are counting words and sentences, and telling which marks end a sentence and what may follow them.
- So are pairing each `style-on` with its `style-off`, and counting a leftover mark as broken.
- Only tests show that a safe phrase is offered as a fix when nothing stands in its way, that it isn't when it's in quotation marks or joined to something, and which reason is given. The same goes for never reporting a phrase inside a right match.
- The choices in a removal are only tested: which gap, comma or colon goes, whether the phrase starts a sentence, that such a sentence isn't joined to the line above, and when the phrase is left, as it is before "eVisa" or where it would start raw HTML.
- Only tests show that a sentence keeps its capital, that each "a" or "an" is right, and which capitals, emphasis and line breaks a replacement gets. The same goes for a fix under `--only` not counting on another rule's fix.
- The wording of messages, the text and place of a `[fixed]` line, and the message and exit code for a name that the style lacks are only tested.
- Only tests show that the command goes through every letter and doesn't crash, and that `--fix` saves the new text in the right file, with a report and an exit code about that same text.

The tests compare findings and fixes with simple models, on generated letters and on every letter that a generated template prints. They also simulate crashes, failing disks and two runs at once. The tests of the whole command are in src/command/, with a file for each topic.
