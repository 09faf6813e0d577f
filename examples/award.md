Dear {{ claimant_name }},

We hereby confirm your UC award. Send us your payslips **prior**
to {{ review_date }}, or [upload them](https://example.org/UC/evidence).

> The claimant shall furnish evidence prior to the end of the period.

Fill in the form <!-- style-off prior-to: its printed title -->*Earnings Prior
to Claim*<!-- style-on prior-to --> in *order* to keep your payments.

<!-- style-off long-sentence -->
Call us if you need help.
<!-- style-on long-sentence -->
