# Notes

## Rules that must always hold
1. Every yen that a neighborhood spends goes to exactly one of the stores available to it, or is
   shown as unserved if there's none.
2. My small losses within my contract period count together toward my threshold, and so does what my
   own moves have cost me in it.
3. No site is approved while my objection awaits a ruling, or after it's upheld.
4. No site that takes me past my threshold is approved before I've been told the loss as it stands
   that day, and have had my time to answer.
5. Nobody consents for me. Only the panel rules on my appeal, and never by an owner or by someone
   who spoke for the chain in my case.
6. What was said and decided is never rewritten.
7. No other owner is ever sent my figures or my case, whatever role they've been given.
8. Every notice and decision uses the map, the approved sites and the cases as they stand when it's
   saved, however large the town.
9. No site is approved on my silence for a store if it moves that store, however small my loss, or
   if it's within 100 m of a plan against which my appeal for that store is waiting or upheld.
10. A moving store trades in exactly one place in each figure.
11. My neighborhoods' losses add up, to the yen, to what that day's estimate says this site takes
    from my store, and reading them changes nothing.
12. No negotiation that the chain refers is ruled on before I've given my reasons, or had 14 days
    to.
13. A correction of 100 m or less loses no measured walk.

## Other rules
These are the ones that neither SPEC.md nor README.md gives.

### The map
- Dates are days in Japan. A contract includes its first and last days, and a store doesn't trade
  on its `closed_on`.
- A site opens on the day that its opening is recorded. No store can have an `opened_on` in the
  future.
- A measured walk can't be shorter than the straight line. It belongs to its two positions, so it
  holds for whatever stands at exactly those, even after a larger correction has gone and come back.
  A move carries no walk along, however short it is. A baseline that has a store at its former place
  still uses the walks that were measured to there.
- Headquarters is trusted with the map. It can correct a contract, enlarge a store or record an
  existing one without a review. None of that ends a case, but a threshold can be raised before any
  notice. No earlier version of the map is kept, but for where stores moved from.
- Positions are in Japan, with at most six decimal places. A floor is at most 10,000 m², an amount
  at most a trillion yen, a name 200 characters and a statement 4,000. A store has at most 50
  contracts, and each side of a case 50 offers.

### Losses
- A renewal starts the count of losses afresh. A loss to a store that has since closed no longer
  counts.
- A gain offsets the other losses that count together. But a gain by the store's own move offsets
  only the losses by its other moves.
- Rounding can make a loss negative by a yen for each neighborhood.
- The formula's constants are common choices, and haven't been fitted to the chain's own sales.

### Notices and cases
- An incoming owner has no say before their contract's first day, even if the site will open after
  it. An approved site has none until it opens.
- An owner hears of a notice or a referral only by reading `GET /cases`. The service sends no mail,
  so the chain has to tell them too.
- An owner may still answer after her last day. Cases take no more actions once their site is
  decided or withdrawn.
- An entitled owner needs a new notice if, before the site is decided, the store changes hands, its
  combined loss grows by 0.01 of a percentage point, or what the site itself takes grows by a yen.
  There's no margin. That opens a new case. Earlier cases stand, and compensation from each is added
  up.
- A case holds up its site even if the loss has since fallen below the threshold. A negotiation has
  no deadline, since either side can take it to the panel.
- Compensation is one payment. The service records it, and doesn't pay it.
- To a panel member who is barred from a case, it doesn't exist. A ruling that they had already made
  stands. The bar is for that one case, so they may rule on the owner's others, even about the same
  plan.

### Sites and decisions
- An approved site can still be withdrawn, and then no longer counts.
- A site that was withdrawn before a decision has no file. A file that was decided before earlier
  objections were listed has none of those.
- `map_changed` is also the reply if midnight passes while a notice or a decision is being answered.
  The map that's compared is the neighborhoods, walks, stores and approved sites for 4 to 7 km each
  way, or 5 to 9 km for a move, since it's compared in squares.

### Moves
- A store that has a `closed_on` can't be replaced, even if that day is still to come. A move's
  1,000 m are in a straight line, to the nearest meter.
- A store that has a move under review or approved gets 409 `already_moving` for a second move, or
  for a correction to its position, operator or `closed_on`. Such a correction gets that even if
  it's also invalid, but a second move that's invalid gets 400.
- The `recent_openings` and `approved_sites` of the owner who moves are those around the old place.
  What any others take at the new one is part of her loss to this site.
- Her silence doesn't run out even if the store has since changed hands, or its contract has ended.
- Opening a move may be sent an empty list of contracts, but no other.
- A store that has moved is one of a neighbor's recent openings if he shares a neighborhood with its
  present place, or the one in his baseline. It's left out of that baseline if it has closed, or is
  the chain's and opened within his period.
- What a store's own move cost it is fixed by the move's file, whatever happens to the map later.
  It's nothing if no contract was in force that day, since the file then has no figures for it. If
  the contracts are corrected afterwards, it counts for whichever now covers that day.
- A correction isn't a move, and doesn't undo one, even if it makes the store a rival's.

### Accounts
- A role gives an account nothing while any contract on the map names it, even an expired one, or
  once it has had a case. The service can't tell that two accounts are one person, so headquarters
  has to check that when it gives a role.
- A site's developer sees the contract terms and estimated sales of the stores that it affects. An
  owner sees the names of the openings and approved sites that count toward their loss.
- Nothing is deleted, not even an account. There's no password reset, so an owner who is locked out
  joins again and has their contract corrected.
- A contract can't name an administrator who isn't an owner already, so that someone is always left
  to correct it. If no administrator can act, a start with a new `ADMIN_NAME` adds another.
