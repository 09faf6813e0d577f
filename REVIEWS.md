# Reviews

Bugs 1, 2, 3, 5, 11, 12 and 15 have since been fixed, and so has the lost quotation mark in 14. So have the gaps about a term that ends in "a", the capital of "eBay" and a quotation that's opened with `”`. The question on unused exceptions is settled. The rest still stand.

## 2027-01-08, of 72c17d8

**Tried:** about 270 hand-written letters on quotations, links, placeholders, removals, articles and limits. `--only` with odd names, and one rule after another. Pipes, links, folders, a full disk and a letter named twice. 260,000 jumbled letters, for crashes (none). 5,000 more, rendered as CommonMark before and after `--fix`. Letters of up to 2 MB, and 1,000 letters at once (none took over 3 s).

### Bugs, worst first

Each was seen with `--fix` and this style:

```ini
[prior-to]
avoid: prior to
prefer: before
safe: yes
[uc]
avoid: UC
avoid: universal credit
prefer: Universal Credit
safe: yes
[credit]
avoid: credit
prefer: payment
safe: yes
[nino]
avoid: NINO
prefer: national insurance number
safe: yes
[long]
max words: 12
```

In a one-line input, `\n` is a newline.

**1. Law in quotation marks is rewritten.**

```
The law says: "You must tell us:

{% if single %}
- your own income."
{% else %}
- your joint income prior to May."
{% endif %}
```

- Right: reported and left. The phrase is inside the quotation in every letter that prints it, and README.md says that such words are "checked, but not rewritten". With both branches on one line, it is left.
- Seen: "prior to" becomes "before", and the exit code is 0.
- These are rewritten too:
  - `The law says ‘The costs are the parents’.\n\nThey shall pay prior to May.’`
  - `The law says,"(1) Pay prior to May."`

**2. A block quote's indented sub-paragraphs are rewritten.**

```
> The claimant shall—
    1. tell us prior to May;
    2. sign.
```

- Right: unchanged (rule 1). CommonMark prints all three lines inside the block quote, since a marker that's indented by four spaces starts no list there. The same goes for `-`.
- Seen: "prior to" becomes "before", and the exit code is 0.

**3. A benefit's name is rewritten by a shorter rule, just when it's spelled right.**

- Input: `Your Universal Credit is due.`
- Right: unchanged. `uc` matches both words, and README.md promised that a fix is made only if "no overlapping match of any rule is longer". In "Your universal credit is due", `credit` does give way.
- Seen: "Your Universal Payment is due.", and the exit code is 0. So a second `--fix` spoils the name that the first put in for "UC".

**4. A fix splits a list item, and starts a new list.**

- Input: `- Send payslips dated prior\nto 2026. We need them.`
- Right: still one item, or left for the writer (rule 4).
- Seen: `- Send payslips dated before\n2026. We need them.`, and the exit code is 0. CommonMark prints an item that ends at "before", and then a numbered list that starts at 2026.

**5. Some comments and placeholders crash the command, with or without `--fix`.**

- Input: `{{!-- keep the closing }} - see the ticket\n--}}`, or `{# of children} - under 16\n\nYour reference is {claim #}.`
- Right: the letter is checked, and so are those after it. The first is a well-formed comment.
- Seen: `stopped: Requires at src/markup/markup.stet:62`, and exit code 101. It doesn't say which letter. Later letters are skipped, and `--fix` leaves a hidden `.saving~` file beside the letter, which is unharmed.

**6. A footnote costs the next sentence its capital.**

- Input: `We pay monthly.[^1] NINO is needed.`, or the same with `<sup>1</sup>`.
- Right: "National insurance number is needed", as after `¹`. NOTES.md says that a footnote sign makes no difference, and rule 8 keeps the capital.
- Seen: "national insurance number is needed".
- `We pay you on the first of the month.[^1] Tell us if you move.` is also reported as one sentence of 14 words.

**7. Words between a less-than and a greater-than sign aren't checked.**

- Input: `If you are <pension age, tell us prior to May if savings are >£6,000.`
- Right: "prior to" is found (rule 6). It's no tag, and CommonMark prints every word.
- Seen: nothing is reported, and the exit code is 0.

**8. A tag whose `>` starts a line is called broken.** HTML formatters wrap tags in this way.

- Input: `<p>\n  Read\n  <a href="x"\n    >the guide prior to May</a\n  >\n</p>`
- Right: "prior to" is fixed, as the markup is sound.
- Seen: "this tag has no closing >", which stops the letter's fixes, and "prior to" isn't reported.

**9. A word with a tag or logic in it counts twice.**

- Input: `We pay on the 1<sup>st</sup> and 2<sup>nd</sup> of each and every month.`
- Right: no finding, as it has 12 words.
- Seen: "this sentence has 14 words". `child{% if n %}ren{% endif %}` counts as two words as well.

### For the owner to decide

Each of these was seen, and could reach a claimant with no warning. None plainly breaks a stated rule.

- **A term that ends in "a" isn't suited to the next word.** With "per" → "for a", "per item" becomes "for a item". With "further" → "extra" too, `--only further` and then `--only per` make "for a extra item", where two plain runs make "for an extra item".
- **An exception in another kind of comment is ignored,** and its passage is rewritten: `{# style-off prior-to #}` or `<!--- style-off prior-to --->`.
- **A comment after a style's value goes into the letter.** With `prefer: while # plainer`, "Whilst we" becomes "While # plainer we".
- **Only a removal guesses a sentence's start.** Below "Dear Sir,", or after "Important:" or "(a)", "NINO is needed" becomes "national insurance number is needed".
- **A removal's capital goes to any letter.** "Please note that eBay pays" becomes "EBay pays", and "Please note that (a) you pay, and (b) we pay" becomes "(A) you pay, and (b) we pay".
- **A term's full stop can be doubled.** With "et cetera" → "etc.", a sentence ends "etc..".
- **Other fields and quotation marks are rewritten:** `((UC amount))`, `*|claimant|*`, `„…“`, and a quotation that's opened with the closing mark `”`.
- **Some text goes unchecked, with exit code 0:** all from `{# of children}` to a later `{claim #}`, which is read as one comment, an `<h2>` directly below a block quote, and a UTF-16 letter that has only ASCII and no byte-order mark.
- **Listing both `dob` and `DOB`** in a rule reports "DOB" twice, and fixes it to "DATE OF BIRTH".

The open question in NOTES.md, on unused exceptions under `--only`, still stands.

## 2027-01-08, second review, of a7639c3

The code is as it was for the review above, so bugs 1 to 9 still stand. These are new.

**Tried:** about 240 hand-written letters, mostly on unusual rules, possessives, entities, images and template blocks. 2,500 Jinja templates, filled in for every branch and rendered as CommonMark before and after `--fix`. 72,000 jumbled letters against 1,200 jumbled styles: none crashed, and what `--fix` left was what a fresh check found. File names, owners and modes, repeated options, and a full standard output. Letters of up to 2 MB, with embedded images or 10,000 exceptions (none took over 1 s).

### Bugs, worst first

Each was seen with `--fix` and this style:

```ini
[site]
avoid: website
prefer: GOV.UK website
safe: yes
[dwp]
avoid: DWP
prefer: Work &amp; Pensions (DWP)
safe: yes
[claimants]
avoid: claimants
prefer: people
safe: yes
[prior-to]
avoid: prior to
prefer: before
safe: yes
[nino]
avoid: NINO
prefer: national insurance number
safe: yes
[padding]
avoid: please note that
avoid: herewith
remove: yes
safe: yes
[long]
max words: 12
```

In a one-line input, `\n` is a newline.

**10. A correct term with an address or an entity in it is rewritten, and grows with each run.**

- Input: `Go to the GOV.UK website.`
- Right: no finding. NOTES.md says that a phrase isn't reported where it's part of its own rule's preferred term.
- Seen: "Go to the GOV.UK GOV.UK website.", which is again called `[safe to fix]`. The next run adds a third "GOV.UK".
- Likewise `Work &amp; Pensions (DWP)` becomes `Work &amp; Pensions (Work &amp; Pensions (DWP))`.

**11. A removal at a paragraph's start can switch off that line's links and emphasis.**

- Input: `Please note that <!-- style-off prior-to -->*Earnings Prior to Claim*<!-- style-on prior-to --> is [online](https://example.org).`
- Right: left for the writer (rule 4), as it is on a paragraph's second line. NOTES.md says that a removal doesn't leave its line starting with a comment.
- Seen: the padding goes, and the exit code is 0. The line now starts with `<!--`, so CommonMark takes it for raw HTML. The claimant sees the asterisks and `[online](https://example.org)`, and has no link. Any comment does it, in a list item too.

**12. A plural possessive is rewritten.**

- Input: `We protect claimants' rights.`, with a straight or a curly apostrophe.
- Right: reported and left. NOTES.md says so of a phrase that's joined to something, as in "claimant's".
- Seen: "We protect people' rights.", and the exit code is 0.

**13. A link's address is changed through the block that sets it.**

- Input: `{% set page %}claimants{% endset %}\n[Apply](https://example.org/{{ page }})`, or the same with Liquid's `{% capture page %}`.
- Right: the link still goes to `/claimants` (rule 1).
- Seen: the block's value becomes "people", and the exit code is 0. Jinja then prints a link to `/people`.

**14. An address swallows the entity and the word after it.** HTML editors often put `&nbsp;` there.

- Input: `<p>Visit www.gov.uk&nbsp;prior to May.</p>`
- Right: "prior to" is found (rule 6), as it is after a typed no-break space.
- Seen: nothing is reported, and the exit code is 0.
- An opening quotation mark is lost in the same way, so the law in `See legislation.gov.uk:&nbsp;&ldquo;Pay prior to May.&rdquo;` is rewritten. With a plain space it's left.

**15. A block quote that starts a footnote is rewritten.**

- Input: `Text[^1]\n\n[^1]: > The claimant shall pay prior to May.`
- Right: unchanged (rule 1). A renderer with footnotes prints it as a block quote.
- Seen: "prior to" becomes "before", and the exit code is 0.

**16. An apostrophe is taken for a quotation mark, and stops every later fix.**

- Input: `Tell us your child(ren)'s names.\n\nPay prior to May.`
- Right: "prior to" is fixed, as it is if the apostrophe is curly. The letter has no quotation.
- Seen: `[fix by hand: it's in quotation marks or brackets]`. The same follows `Ltd.'s` and `{% if a %}partner{% else %}spouse{% endif %}'s`.

**17. A sentence's end is missed if its law is in emphasis.**

- Input: `It says <q><em>Pay now.</em></q> NINO is needed.`
- Right: "National insurance number is needed" (rule 8), as it is without the `<em>`. README.md says that emphasis after a mark makes no difference.
- Seen: "national insurance number is needed". The same follows `<q>Pay (if due.)</q>`.
- `We pay you under this rule: <q><em>Pay now.</em></q> Tell us if you move to another home.` is also reported as one sentence of 14 words.

**18. An image with no alt text ends a sentence.**

- Input: `We pay you on the first day ![](tick.png) Monday to Friday of each and every month.`
- Right: reported, as it's one sentence of 15 words. The image's `!` is markup.
- Seen: nothing is reported, and the exit code is 0. And `Look for the ![](logo.png) NINO box.` gets "National" with a capital.

**19. A removal leaves a space before the full stop.**

- Input: `Send it\n{% if a %}\nherewith.\n{% else %}\nby post.\n{% endif %}`, or `Send it {# was: enclosed #} herewith.`
- Right: the letter reads "Send it.", as in README.md, or the phrase is left, as it is after an HTML comment.
- Seen: the filled-in letter reads "Send it .", and the exit code is 0.

**20. A ligature becomes two capitals.** Text that's pasted from a PDF often has them.

- Input: `Please note that ﬁnal payment is due.`, where "ﬁ" is U+FB01.
- Right: "Final payment is due."
- Seen: "FInal payment is due.", and the exit code is 0.

### For the owner to decide

Each of these was seen, and gives no warning. None plainly breaks a stated rule.

- **A rule that can never match is accepted.** `avoid: direct.gov.uk` finds nothing, since addresses aren't checked. Nor does `avoid: terms &amp; conditions`, however the letter spells it. A rule for "benefit" also misses "beneﬁt" with a ligature.
- **Only the last `--style` counts.** With `--style house.style --style team.style`, a letter that breaks only the house style exits with 0.
- **Other settings and fields are rewritten:** front matter between `+++` lines or below a comment, and `<?= NINO ?>`.
- **A label "a" is taken for an article.** With "in the event that" → "if", "Fill in part a in the event that you move" becomes "Fill in part an if you move".
- **Half of a range is rewritten.** With "14 days" → "two weeks", "7–14 days" becomes "7–two weeks". With a hyphen it's left.
- **More places where a capital is lost.** "NINO" becomes "national insurance number" in `Name: Ann<br>NINO: {{ n }}`, directly below `![Logo](logo.png)`, at the start of a second `<section>`, after "…", and after "You have MS.", which is read as a title.
