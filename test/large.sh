#!/bin/sh
# Fixes letters far larger than real ones, against a style of 5,000 rules.
set -eu

repeat() { awk -v count="$1" -v text="$2" 'BEGIN { while (count-- > 0) printf "%s", text }'; }

# Fixes a letter made of $1 copies of $2, and expects as many copies of $3.
expect_fixed() {
  repeat "$1" "$2" > letter.md
  repeat "$1" "$3" > expected
  "$PROGRAM" --style style --fix letter.md > out
  cmp expected letter.md
}

awk 'BEGIN { for (n = 1; n < 5000; n++) printf "[r%d]\navoid: pay term%d\n", n, n }' > style
printf '[prior-to]\navoid: prior to\nprefer: before\nsafe: yes\n' >> style

# Many paragraphs, and then one endless line.
expect_fixed 100000 'Pay *prior*\nto {{ date }}.\n\n> prior to\n\n' 'Pay *before*\n{{ date }}.\n\n> prior to\n\n'
expect_fixed 100000 'pay *prior* to May ' 'pay *before* May '

# One paragraph of many sentences, each with a dot that doesn't end it.
printf '[etc]\navoid: etc.\nprefer: and so on\nsafe: yes\n' >> style
expect_fixed 100000 'Send bills etc. to us. ' 'Send bills and so on to us. '

# A long list whose items each have a condition.
expect_fixed 50000 '{% if a %}- prior to{% endif %}\n' '{% if a %}- before{% endif %}\n'

# A long table whose dividing line comes last, and a line of bars that isn't one.
{ repeat 50000 'prior to|May\n'; echo '---|---'; } > letter.md
"$PROGRAM" --style style --fix letter.md > out
{ repeat 50000 'before|May\n'; echo '---|---'; } | cmp - letter.md
expect_fixed 100000 'prior to | ' 'before | '

# Padding and articles, in many paragraphs, in one, and in one unbroken run.
printf '[padding]\navoid: hereby\nremove: yes\nsafe: yes\n' >> style
printf '[decision]\navoid: adjudication\nprefer: decision\nsafe: yes\n' >> style
expect_fixed 50000 'Hereby, an adjudication is **made hereby**.\n\n' 'A decision is **made**.\n\n'
expect_fixed 50000 'Hereby adjudication is *hereby* made. ' 'Decision is made. '
expect_fixed 50000 '**Sir**\nHereby, we *HEREBY* pay: Hereby adjudication\n' '**Sir**\nWe pay: Decision\n'
repeat 100000 'hereby hereby ' > letter.md
echo pay >> letter.md
"$PROGRAM" --style style --fix letter.md > out || test $? = 1
{ repeat 100000 'hereby '; echo pay; } | cmp - letter.md

# Nearly every rule is named, but not the one whose phrase would have taken each capital.
repeat 20000 'Hereby adjudication is made prior to May.\n\n' > letter.md
only=$(awk 'BEGIN { for (n = 1; n < 5000; n++) printf "--only r%d ", n }')
"$PROGRAM" --style style --fix $only --only padding --only prior-to letter.md > out
repeat 20000 'Adjudication is made before May.\n\n' | cmp - letter.md

# A long block quote of indented items, and comments that look like items.
{ echo '> Pay'; repeat 100000 '    1. prior to\n'; } > letter.md
cp letter.md expected
"$PROGRAM" --style style --fix letter.md > out
cmp expected letter.md
expect_fixed 50000 '{# a} - b\n#} prior to\n' '{# a} - b\n#} before\n'

# Quotations that each branch closes, and right names and articles in one endless line.
branches='"Pay {% if a %}us."{% else %}them."{% endif %}'
expect_fixed 50000 "$branches prior to " "$branches before "
printf '[name]\navoid: prior to claim\nprefer: Prior to Claim\n' >> style
printf '[per]\navoid: per\nprefer: a\nsafe: yes\n' >> style
expect_fixed 50000 'Prior to Claim per week ' 'Prior to Claim a week '

exception='<!-- style-off prior-to -->prior to<!-- style-on prior-to -->'
expect_fixed 2000 "$exception prior to\n\n" "$exception before\n\n"

# Marks that never pair, which could make a reader quadratic.
for unpaired in 'a* _b ' '[' '<x ' 'a_' '<< ' '<<x ' '<< <<x>> '; do
  expect_fixed 200000 "$unpaired" "$unpaired"
done
