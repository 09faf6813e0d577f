# Discouraged phrases

[prior-to]
avoid: prior to
avoid: in advance of
prefer: before
safe: yes

[in-order-to]
avoid: in order to
prefer: to
safe: yes

[hereby]
avoid: hereby
note: leave it out

# Preferred terms

[benefit-name]
avoid: UC
avoid: universal credit
prefer: Universal Credit
article: a
safe: yes

[claimant]
avoid: the claimant
prefer: you
note: the verb may need to change too

# Limits

[long-sentence]
max words: 25

[long-paragraph]
max sentences: 5
