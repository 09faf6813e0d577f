# Plain Language Letter Checker

`plainletter` checks benefit letter templates against a house style. It reads through their markup, spares quoted law, honors writers' exceptions, and can apply the replacements and removals that the style marks as safe.

Build it with `stet build -o tmp/plainletter`, and then:

```console
$ tmp/plainletter --style examples/house.style examples/award.md
examples/award.md:3:4: hereby: avoid "hereby" (leave it out)
examples/award.md:3:24: benefit-name: use "Universal Credit" instead of "UC" [safe to fix]
examples/award.md:3:58: prior-to: use "before" instead of "prior to" [safe to fix]
examples/award.md:9:37: in-order-to: use "to" instead of "in order to" [safe to fix]
examples/award.md:11:1: unused exception: no finding of long-sentence lies inside this passage
```

Name as many letters as you like. `--fix` rewrites them in place, and lists what it fixed and what's left, so try it on a copy:

```sh
cp examples/award.md tmp/award.md
tmp/plainletter --style examples/house.style --fix tmp/award.md
```

It exits with 0 if there's nothing left to mend, 1 if there is, and 2 if it couldn't do its work.

### One rule at a time

`--only RULE` reports and fixes just that rule, which may be a phrase rule or a limit. Repeat it to name several, in any order.

```console
$ tmp/plainletter --style examples/house.style --only prior-to examples/award.md
examples/award.md:3:58: prior-to: use "before" instead of "prior to" [safe to fix]
examples/award.md:11:1: unused exception: no finding of long-sentence lies inside this passage
```

- Other rules' findings aren't printed or fixed, and don't count towards the exit code.
- Their matches still compete, so a phrase that overlaps a longer match of another rule is reported but not fixed.
- Broken markup, broken exceptions and unused exceptions are still reported and still count, whichever rule they name. The first two still stop that letter's fixes. An exception that another rule needs isn't called unused.
- Spell the name exactly as in the style. If it has no such rule, no letter is checked or changed, and the exit code is 2.

## The style file

Each rule is a `[name]` with settings below it. A line that starts with `#` is a comment.

```ini
[prior-to]
avoid: prior to
avoid: in advance of
prefer: before
safe: yes

[padding]
avoid: please note that
remove: yes
safe: yes

[long-sentence]
max words: 25
```

| Setting | Meaning |
|-|-|
| `avoid` | A discouraged phrase, which matches whole words. Repeat it to list several. A small letter matches either case, and a capital only a capital, so `IS` leaves "is" alone. |
| `prefer` | The term to use instead, if there is one. |
| `article` | `a` or `an`, whichever the term takes. It needs `prefer`. |
| `remove` | `yes`, in place of `prefer`, says that the phrase should be left out. |
| `safe` | `yes` lets `--fix` put the term in, or take the phrase out. It mends "a" and "an" and a sentence's capital, but no other grammar. |
| `max words` | The most words that a sentence may have. |
| `max sentences` | The most sentences that a paragraph may have. |
| `note` | Advice to print with each finding. |

A rule has either phrases or one limit.

Of matches that overlap, only the longest is fixed. One that's already spelled as its preferred term competes too, and a shorter phrase wholly inside it isn't reported. So to keep a rule for "credit" out of "Universal Credit", give the name's rule `avoid: universal credit`.

## Letters

A letter is UTF-8 Markdown, and may have simple HTML tags.

| What | Written as | How it's treated |
|-|-|-|
| Emphasis and line breaks | `*a*`, `**a**`, `_a_`, `<b>a</b>`, `<span>`, `<ins>` and the like, a newline, `<br>` | Read through |
| Tables | A line that starts with `\|`, after any logic or comments, or a run of non-blank lines that has a dividing line such as `--- \| ---` | A `\|` ends a cell. Anywhere else it's text, and counts as no word |
| Quoted law | `> a block quote`, `<q>`, `<blockquote>`, `<cite>`. A marker that's indented by four spaces or a tab, directly below a block quote, is part of it | Not checked or rewritten |
| Placeholders | Anything in braces: `{name}`, `{{ name }}`, `{% if late %}`. Also `<%= name %>` and `<< name >>` | Not checked or rewritten |
| Link addresses | `[text](address)`, `[label]: address`, `href`, a bare web or mail address | Not checked or rewritten, though a link's text is |
| Code, comments, front matter | Backticks, `<!-- -->`, settings between `---` lines at the top | Not checked or rewritten |
| What might be part of a block quote | The rest of its paragraph, from a line that starts with logic or a comment and has no `>` next, up to the next quoted line | Checked as a new paragraph, but not rewritten |
| What might be law or a field | `"quotation marks"` in any branch of the logic, `[square brackets]`, `$name` | Checked, but not rewritten. Where the marks can be read two ways, the words are left |

When a safe fix can't be made in some place, its finding says `[fix by hand: …]`, with the reason.

### Removing a phrase

A removed phrase takes one gap with it. A gap is spaces or a plain line break.

- If a gap and another word of its sentence follow, it goes with that gap. At a sentence's start, a comma or colon before that gap goes too, and its capital passes to the next word, or to that word's replacement. So "Furthermore, rent is due" becomes "Rent is due".
- Otherwise, if a word of its sentence and a gap come just before, it goes with that gap. So "Send it herewith." becomes "Send it."
- Emphasis around only the phrase goes with it, and other words keep theirs.
- Its `[fixed]` line gives the place just after the cut.

Anywhere else, as in "We will, of course, pay", it's left, with `[fix by hand: what's left may not read as a sentence]`. So is one whose capital would pass across logic, to anything that's never rewritten, or to a word or a term whose first letter is small and whose second is a capital, as in "eVisa". So is one that directly follows another removal, until the next run.

**Where a sentence starts is a guess.** For its removal, a phrase starts one wherever the checker counts a new sentence, and also if you typed a capital where the style lists a small first letter. So "Important: Please note that we pay" becomes "Important: We pay", and the same goes for the line below "Dear Sir,". Such a phrase never goes with the gap before it, and padding that ends the line above doesn't take that line break either.

The exception is where one of your words comes directly before it on the same line, with only spaces, emphasis or comments between, as in "We **HEREBY** give". A placeholder isn't one of your words, and `<br>` ends a line.

Where the checker counts no new sentence, the guess can miss one, and the capital is then lost:

- where the style itself lists the capital, or a digit stands for it, as in "1st of all". Below "Dear Sir,", "I confirm that we pay" becomes "we pay".
- just after a word on the same line. "**Important** Please note that we pay" becomes "**Important** we pay".

Only a phrase to remove is looked at in this way, and not an ordinary capital (see "Limits"). The guess also sees a start where a capital is only for show, so `{{ name }} HEREBY gives` becomes `{{ name }} Gives`.

### "A" and "an"

If the word before a replaced phrase is "a" or "an", the fix makes it suit the term, and keeps your capitals.

**Unless the rule has `article`, this is a guess from the term's spelling.** A term takes "an" if it starts with a, e, i or o, and otherwise "a". That's wrong for "X-ray" and "once-only", so state theirs. No guess is made for a term that starts with h, u, "eu", "one", two capitals, or anything but a letter from A to Z.

After an article, in any branch of the template, a fix is left with `[fix by hand: check the "a" or "an" before it]` if:

- it's a removal, or the term's article is unknown.
- the article has to change, but is beyond logic, in another match, somewhere that's never rewritten, or a capital "A" that doesn't start a sentence, as in "Band A".

If a term's last word is a small "a" or "an", and its phrase doesn't end with that same word, the next word has to take that article. That's judged as you typed it, by the same guess, in every branch. If it takes the other, there's no guess, or no word of yours is next, the fix is left with `[fix by hand: check the "a" or "an" after it]`. So "per week" becomes "a week", and "per hour" and "per item" are left.

### The end of a sentence

A safe fix isn't made if it would remove a `.`, `!` or `?` that ends a sentence. Its finding says `[fix by hand: its punctuation may end the sentence]`, with or without `--fix`. Any other reason is given instead, except for the article before, the article after, what's left of the sentence and disturbing the markup, which follow it in that order.

A mark ends a sentence where a new one begins after it, as sentences are counted for the limits, or where it's last in its paragraph, heading, list item or table cell. Emphasis, comments, footnote signs, closing brackets and closing quotation marks after it make no difference. So "£9,000 p.a. Send" is left for you, while "etc., and", "etc. to us", "(bills etc.). We" and "e.g. Housing Benefit" are fixed. A phrase's last mark isn't removed if the preferred term ends with the same mark, so that's fixed too.

**The checker can only guess where a sentence ends.** It leaves "incl. VAT" for you, though no sentence ends there. Within a paragraph it can also miss an end, and then a fix does take the mark away. That happens where your next sentence starts with a small letter, after a title ("Mill Dr. We"), and where a number or a placeholder follows a common abbreviation, as in `by 5 Jan. {{ office }} will call`.

## Exceptions

Two comments suspend one rule for the passage between them, which may be a word or many paragraphs. The reason is optional.

```html
<!-- style-off prior-to: its printed title -->Earnings Prior to Claim<!-- style-on prior-to -->
```

The whole phrase, sentence or paragraph has to be inside. An exception that excuses nothing is reported. So is one that's never closed or names no known rule, and then nothing in that letter is fixed until it's mended.

## Limits

### Where `--fix` can harm a letter without warning

Read the changes before you send a fixed letter, and look for these.

- **A link's address can change.** The words inside `{% set page %}…{% endset %}` or `{% capture %}` are fixed as your own, even if an address is built from them.
- **An exception in another kind of comment is ignored,** so its passage is rewritten. That goes for `{# style-off … #}` and `<!--- style-off … --->`.
- **A term with an address or an entity in it can grow with each run.** A rule for "website" turns "GOV.UK website" into "GOV.UK GOV.UK website".
- **A name can be rewritten.** A preferred term is safe from shorter rules only if an `avoid` matches it. With just `avoid: UC`, a rule for "credit" still rewrites "Universal Credit", so add `avoid: universal credit`.
- **Some quotations, fields and settings are taken for your words.** They are `„…“`, `((name))`, `*|name|*`, `<?= name ?>`, and front matter between `+++` lines or below a comment.
- **The layout can change.** A line break that moves in front of "2026." can split a list item and start a new list. Padding at a line's end may take the line break before an ordinary capital, even one that an earlier run passed on, so "Form sent herewith" and "We pay" become one line. A heading may be fixed though a `#` link points to it.
- **A sentence can lose its full stop.** The checker misses an end before a small letter, after a title ("Mill Dr. We"), and where a number or a placeholder follows a common abbreviation (`5 Jan. {{ office }}`). A fix may then take that mark away.
- **A replacement can lose a sentence's capital,** so that "NINO is needed" becomes "national insurance number is needed". That happens after a footnote (`[^1]` or `<sup>`), law that ends inside emphasis or brackets, "Dear Sir,", "Important:", "(a)", "…", "MS.", `<br>`, an image's line or a second `<section>`. A term that's an address keeps its spelling too, as in "gov.uk is down".
- **A removal can lose one too,** where the checker counts no new sentence. That happens if the style lists the capital or a digit stands for it ("I confirm that", "1st of all"), or just after a word on the same line ("**Important** Please note that").
- **A capital can be wrong.** A phrase's own capital still makes "EVisa". A removal's makes "(A)" of the label "(a)", and "FInal" of "ﬁnal" with a ligature. One that's only for show passes on after a placeholder, logic or a link's edge, so `{{ name }} HEREBY gives` becomes `{{ name }} Gives`. A term such as that for "NINO" gets one after an image with no alt text. Listing both `dob` and `DOB` reports "DOB" twice, and puts its term in capitals.
- **An article can be wrong.** The guess fails for "X-ray" and "once-only", so state theirs with `article`. A label is taken for an article, so "part a in the event that" can become "part an if".
- **Stray text can be left.** A removal just after logic or `{# #}` can leave "Send it ." A term's full stop can be doubled, as in "etc..", and "7–14 days" can become "7–two weeks". A `# comment` after a value in the style is part of that value, and goes into the letter.

### Where words aren't checked

- Words are skipped between a `<` and a `>` that only look like a tag, as in "<pension age … >£6,000". So are the word after an address and `&nbsp;`, all from `{# of children}` to a later `#}`, and an `<h2>` directly below a block quote.
- A UTF-16 letter that has only ASCII and no byte-order mark passes with no findings.
- A rule that can never match is accepted, such as one for an address or one with `&amp;` in its phrase. A rule for "benefit" misses "beneﬁt" with a ligature.
- If you give `--style` twice, only the last counts.

### Where a report is wrong, or a fix is left needlessly

- Sentences' lengths can be wrong. A missed end, as after a footnote or law in emphasis, runs two together, and an image with no alt text parts one. A word with a tag or logic in it, such as `1<sup>st</sup>`, counts twice, and the words of all branches add up.
- The dot of "incl. VAT" is taken for a sentence's end, so that phrase is left for you.
- Some apostrophes count as quotation marks, and nothing after one is fixed until another mark closes it. They are a straight or opening one at a word's start ("the '90s"), and a straight one after punctuation or logic ("child(ren)'s").
- A tag whose `>` starts a line is called broken, which stops that letter's fixes, and the words after that `>` aren't checked.
- Go's `{{ if }}` counts as a placeholder, and not as logic. So does `<% if %>`, except that a `<% %>` that doesn't start with `<%=` counts as logic in deciding where a block quote starts and ends.
- After `--fix`, a second hard link to the letter keeps the old text.

## What's proved and what's tested

### Proved

These hold for every input, in any run that doesn't crash. They start from what the checker recognized in a letter: its markup, phrases, sentences, exceeded limits and exception marks. **Recognizing and collecting those is only tested.** So law that it mistakes for your own words can be rewritten, and words that it mistakes for markup aren't checked. "Limits" has the known cases of both.

Of fixes:
- Without `--fix`, no file is written. With it, what's saved has every fix that a check would offer, and no other change.
- No fix touches quoted law, words that may be part of a block quote, a placeholder, a link address, code or a comment, even to change a capital or an article. Law here means a block quote, `<q>`, `<blockquote>` or `<cite>`. Sparing words in quotation marks is only tested.
- Each fix is for a match of a rule that's marked as safe, and that you named if you gave `--only`. No exception covers that match, and the letter has no broken markup or broken exception.
- Of two matches that overlap, at most one is fixed, and never the shorter, whichever rules they belong to. That includes a match that's already spelled as its preferred term. A term that no `avoid` matches isn't a match, so it has no such protection.
- A replacement covers only its phrase, closing emphasis marks just after it, and at most one run of spaces or line break after those. If it covers such a gap, it puts one back. Besides that, it may only add an "n" after one "a", or take one away.
- What it puts there is that rule's preferred term, as listed, with an initial capital or in capitals. Line breaks may stand for the term's spaces, and the only other additions are that gap and emphasis marks from the text that it replaces.
- A phrase is only removed if its rule says so. The cut covers the phrase, emphasis marks at its edges, and either the gap before it, or the gap after it and any comma or colon before that gap. It puts back only emphasis marks that it covered, and the gap before if it covered both. Besides that, it may only make one character a capital.
- A fix's marks leave each kind of emphasis, in Markdown or HTML, as deeply open as it was.
- A fix doesn't lose a `.`, `!` or `?` that ends a sentence. A phrase with such a mark is only fixed if it and its term both end with that mark, apart from closing brackets and quotation marks.

Of the report:
- An exception's passage runs from a `style-off` to a `style-on` for its rule. It excuses a finding exactly when it names that rule and its passage holds the finding.
- Every match and exceeded limit is printed, unless an exception excuses it, `--only` leaves its rule out, or the phrase is already spelled as its preferred term, is wholly inside a longer match that is, or is part of its own rule's term.
- Every unused exception, broken exception and piece of broken markup is printed, with or without `--only`.
- A check finds nothing besides those. After `--fix`, all that a check would find in the new text is printed.
- A phrase is never reported if it differs from the replacement that it would get only in curly or straight apostrophes.
- Each finding's line and column are counted correctly.
- The command exits with 0 only if no letter that it went through failed or has anything left that a check would print.
- No letter is checked or changed unless the style has every rule that `--only` names.

### Checked on every run of `--fix`

The new text is read again before it's saved. With the changed words cut out of both, it has to have the same markup as the old, in the same order: blocks, links, law, placeholders, bare addresses, entities, line breaks, unpaired marks, and Markdown and HTML emphasis. If it doesn't, the letter is left unchanged. The checker reads both texts in its own way, so it can miss a change that your Markdown renderer would show, such as a new line that starts "2026." and becomes a list.

### Only tested

- Reading the style file and the markup, including where a block quote, a placeholder or a table ends, finding phrases, and tracing each character back to where it was typed.
- Counting words and sentences, and telling which marks end one and what may follow such a mark.
- Finding where quotation marks end, and what each branch of a template prints beside a phrase.
- Which `style-on` pairs with which `style-off`, and that a leftover mark counts as broken.
- That a safe phrase is offered as a fix when nothing stands in its way, and isn't when it's in quotation marks or joined to something.
- That a phrase inside a right match is never reported.
- Which gap goes with a removal, when a comma or colon does, and when a removal is left, as it is before "eVisa" or where it would start raw HTML.
- Whether a removed phrase starts a sentence, and that such a sentence isn't joined to the line above.
- That a sentence keeps its capital and a term gets the right "a" or "an": which word is the article or gets the capital, and which article a term, or the word after it, takes.
- Which capitals, emphasis and line breaks a replacement gets, the wording of messages, and the text and place of a `[fixed]` line.
- That a fix under `--only` doesn't count on another rule's fix for its capital or article, and the message and exit code for a name that the style lacks.
- That `--fix` saves the new text in the right file, and that its report and exit code are about that same text.
- That the command goes through every letter that's named, and doesn't crash.

Findings, exceptions, fixes, removals, articles and what a reader then sees are compared with simple models on generated letters, for all rules and for just some, and generated templates with every letter that they print. Block quotes, placeholders and tables are typed from drawn parts, each of which says what should become of its phrase, and so is what comes before padding that has a capital. Crashes, failing disks and two runs at once are simulated.
