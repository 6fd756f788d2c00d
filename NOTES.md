# Notes

## Open questions
- **Is it right to refuse a small correction that lands exactly on something else with a different
  measured walk?** Two positions have one walk between them, so the service can't keep both, and
  rule 17 says to lose neither. It refuses, as below. Letting the corrected one's walk win would
  change the other's figures with no warning.

## Rules that must always hold
1. Every yen that a neighborhood spends goes to exactly one of the stores available to it, or is
   shown as unserved if there's none.
2. My small losses within my contract period count together toward my threshold, and so does what my
   own moves have cost me in it.
3. No site is approved while my objection awaits a ruling, or after it's upheld.
4. No site that takes me past my threshold is approved before I've been told the loss as it stands
   that day, and have had my time to answer.
5. Nobody consents for me, and only the panel rules on my appeal, with no owner among them.
6. What was said and decided is never rewritten.
7. No other owner is ever sent my figures or my case, whatever role they've been given.
8. Every notice and decision uses the map, the approved sites and the cases as they stand when it's
   saved, however large the town.
9. While my appeal against a plan is waiting or upheld, no site within 100 m is approved on my
   silence for that store.
10. Nobody who spoke for the chain in my case rules on it.
11. No move of my store is approved on my silence, however small my loss.
12. A moving store trades in exactly one place in each figure.
13. Where no store moves, the rules on moves change no figure and no outcome.
14. My neighborhoods' losses add up, to the yen, to what that day's estimate says this site takes
    from my store.
15. Reading them changes nothing.
16. No negotiation that the chain refers is ruled on before I've given my reasons, or had 14 days
    to.
17. A correction of 100 m or less loses no measured walk.

## Other rules
- Dates are days in Japan. A contract includes its first and last days, and a store doesn't trade
  on its `closed_on`. A renewal starts the count of losses afresh.
- A threshold is a share of the store's estimated sales, set in each contract. A loss of exactly the
  threshold doesn't pass it.
- The losses that count together are those to the chain's own stores that opened in the current
  contract period and still trade, to moves made in that period, to approved sites, and to the site
  under review. Losses to rival chains and to sites that are only proposed don't count. Any of the
  losses may be negative, which is a gain, and offsets the others. But a gain by the store's own
  move offsets only the losses by its other moves.
- The formula's constants are common choices, and haven't been fitted to the chain's own sales.
- Only a store with a contract in force that day has a say. An incoming owner has none before their
  contract's first day, even if the site will open after it. An approved site has none until it
  opens.
- An owner hears of a notice or a referral only by reading `GET /cases`. The service sends no mail,
  so the chain has to tell them too.
- Silence holds up a site for 30 days after the day of the notice. After that the site may be
  approved, but the owner may still answer until it's decided.
- A case has an *earlier objection* when its owner has a case for the same store that's `appealed`
  or `upheld`, against another site at most 100 m away in a straight line, to the nearest meter.
  That site's name, floor, developer and status don't matter, nor does which was proposed first.
  An appeal against a site that has since been withdrawn or rejected can't end, so it always counts.
- While a case has an earlier objection, its owner's silence doesn't run out. Once its last day has
  passed, the chain may refer it to the panel. An earlier objection entitles nobody to a case.
- The panel binds headquarters, so a site can never be approved once an objection to it is upheld.
- To a panel member who proposed a case's site, served its notice or acted in it for the chain, the
  case doesn't exist. A ruling that they had already made stands. The bar is for that one case, so
  they may rule on the owner's others, even about the same plan.
- An entitled owner needs a new notice if, before the site is decided, the store changes hands, its
  combined loss grows by 0.01 of a percentage point, or what the site itself takes grows by a yen.
  There's no margin. That opens a new case. Earlier cases stand, and compensation from each is added
  up.
- A case holds up its site even if the loss has since fallen below the threshold. A negotiation has
  no deadline, since either side can take it to the panel.
- Compensation is one payment. The service records it, and doesn't pay it.
- Cases take no more actions once their site is decided or withdrawn.
- A plan can't be edited. An approved site can still be withdrawn, and then no longer counts.
- A notice or a decision gets 409 `map_changed` if, while it's being answered, midnight passes or a
  neighborhood, walk, store or approved site changes around the site. That reaches 4 to 7 km each
  way, or 5 to 9 km for a move, since the map is compared in squares.
- A site's file is fixed when it's decided, with its obstacles and earlier objections. One that was
  decided before those objections were listed has none. A site that was withdrawn before a decision
  has no file.
- A site opens on the day that its opening is recorded. No store can have an `opened_on` in the
  future.
- Spending with no store in reach is shown as unserved. Rounding can make a loss negative by a yen
  for each neighborhood.
- A measured walk can't be shorter than the straight line. It belongs to its two positions, so it
  holds for whatever stands at exactly those, even after a larger correction has gone and come back.
  A move carries no walk along, however short it is. A baseline that has a store at its former place
  still uses the walks that were measured to there.
- By rule 17, a correction of 100 m or less gets 409 `walks_differ` if one of its walks would
  replace a different one that's in use. That takes landing exactly on another neighborhood's
  center, or on a store, a former place, or a site that's under review or approved. Headquarters can
  measure again so that the two agree, or choose a position a millionth of a degree away.
- Headquarters is trusted with the map. It appoints the panel, and can correct a contract, enlarge a
  store or record an existing one without a review. None of that ends a case, but a threshold can be
  raised before any notice. No earlier version of the map is kept, but for where stores moved from.
- An owner can't sit on the panel or work for the chain. A role gives an account nothing while any
  contract on the map names it, even an expired one, or once it has had a case. The service can't
  tell that two accounts are one person, so headquarters has to check that when it gives a role.
- A site's developer sees the contract terms and estimated sales of the stores that it affects. An
  owner sees the names of the openings and approved sites that count toward their loss.
- Nothing is deleted, not even an account. There's no password reset, so an owner who is locked out
  joins again and has their contract corrected.
- A contract can't name an administrator who isn't an owner already, so that someone is always left
  to correct it. If no administrator can act, a start with a new `ADMIN_NAME` adds another.
- Positions are in Japan, with at most six decimal places. A floor is at most 10,000 m², an amount
  at most a trillion yen, a name 200 characters and a statement 4,000. A store has at most 50
  contracts, a developer 10,000 sites, and each side of a case 50 offers.

### Moves
- A *move* is a site that `replaces` a store of the chain's, which has no `closed_on` and is at most
  1,000 m away in a straight line, to the nearest meter.
- While a move is under review or approved, its store can't have another, or a correction to its
  position, operator or `closed_on`. Such a correction gets 409 `already_moving` even if it's also
  invalid, but a second move that's invalid gets 400.
- The owner who moves is entitled whatever her figures, even with no neighborhood in reach of either
  place. Her `recent_openings` and `approved_sites` are those around the old place, and what any
  others take at the new one is part of her loss to this site.
- Silence never runs out in a move's cases for the store that it replaces. Once the last day has
  passed, the chain may refer one to the panel. That still holds if the store has since changed
  hands or its contract has ended.
- An approved move can't be withdrawn while a site that was approved after it, at most 2,000 m from
  the store's old place, is still `approved`. That site may itself be a move. Once it has opened,
  the move can be withdrawn, since one that has fallen through mustn't stay in every estimate.
- Opening a move gives the store the site's position and floor, and changes nothing else about it.
  It takes no contracts, though an empty list is allowed.
- In the baseline of a neighbor whose contract began on or before the day of a move, the store
  stands where it stood before its first such move, with the floor that it had. It's one of his
  recent openings if he shares a neighborhood with that place or its present one. A store that has
  closed, or is the chain's and opened within his period, is left out of the baseline.
- What a store's own move cost it is fixed by the move's file, whatever happens to the map later.
  It's nothing if no contract was in force that day, since the file then has no figures for it. If
  the contracts are corrected afterwards, it counts for whichever now covers that day.
- A correction isn't a move, and doesn't undo one, even if it makes the store a rival's.

### A case's neighborhoods
- They follow today's map, and not the notice, whether or not the owner is still entitled.
- By rule 7, their `shares` leave out the chain's stores, and a site that replaces one, but for the
  case's store and any other that its owner has a contract in force for. Stores that the chain runs
  itself are left out too, or the list would show who has a contract. Everyone who may read the case
  gets the same shares.
- By rule 7, the case's owner gets 403 `changed_hands` while someone else's contract for the store
  is in force, since today's figures are then his. The chain and the panel still get them, and so
  does she if nobody has a contract. `review_over` comes first.
