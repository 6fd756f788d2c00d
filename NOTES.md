# Notes

## Open questions
SPEC.md is silent on these. Each has the answer that the program gives today.

- **Does silence hold up a site?** For 30 days after the day of the notice, in Japan. After that
  the site may be approved, but the owner may still answer until it's decided.
- **Is the threshold a share or an amount?** A share of the store's estimated sales, set in each
  contract. A loss of exactly the threshold doesn't pass it.
- **Which losses count together?** Those to the chain's own stores that opened in the current
  contract period and still trade, to approved sites, and to the site under review. Losses to rival
  chains and to sites that are only proposed don't count.
- **Does the panel bind headquarters?** Yes. A site can never be approved once an objection to it
  is upheld.

## Rules that must always hold
1. Every yen that a neighborhood spends goes to exactly one of the stores available to it.
2. My small losses within my contract period count together toward my threshold.
3. No site is approved while my objection awaits a ruling, or after it's upheld.
4. No site that takes me past my threshold is approved before I've been told the loss as it stands
   that day, and have had my time to answer.
5. Nobody consents for me, and only the panel rules on my appeal.
6. What was said and decided is never rewritten.
7. No other owner sees my figures or my case.
