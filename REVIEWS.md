# Reviews

## 2027-01-09, at bbf34fc

Tried on the built server, with nothing wrong:
- The ticket's cases 1 to 5, strangers, a store that changes hands, and a barred panel member.
- 1,050 estimates in 150 random towns, with moves, measured walks and closings, against a separate
  model. They agreed to the yen, and so did the neighborhoods of their 819 cases.
- Odd JSON and text, the edges of numbers and dates, paging, repeats and a restart after a kill.
- Decisions, notices and answers that race, 40 times each.

The clock wasn't moved, so the rules on 30 days' silence were only read.

### Bugs

**1. In a city center, a move can't be decided, and an approved site's file can't be read.**

*Input:* the city of test/city.stet, with 100 stores a km². Open each store on 2021-04-01, which is
within the contracts, and give it a Japanese name of about 24 characters, such as
`サンライズマート大阪中央区南本町31丁目31番店`. Propose that script's move, serve notice and have every
owner consent. Withdraw it, and do the same with its ordinary site.

*Right answer:* 200 for each file and decision. SPEC.md gives headquarters a decision file, and
README.md's "Size" says that this city works even where every store is a recent opening. The only
failures that it names are at 150 stores a km².

*What it did:*
- The move's 497 notices were served. Then its file got 507 `over_memory`, and approving or
  rejecting it got 413 `over_memory` every time. It could only be withdrawn.
- The ordinary site's file got 200 until its 711 notices were served, and 507 from then on. The site
  was approved, and its file still got 507 after a restart.
- With 200-character names and only every second store a recent opening, neither could be served or
  rejected. The site got 413, and the move got 500 `unsure`, with nothing saved.

It all worked with names like `Store 0 0`, or with the Japanese names and half of the stores recent.
With the short names, the served files were 68 MB and 72 MB. README.md gives 52 MB and 75 MB.

**2. A file that an earlier build decided gains an obstacle.** This needs data from before 3e7aed6.

*Input:* on a build of cd93196, set up README.md's example, serve notice and have Ann consent.
Correct the neighborhood's spending to 210,000,000 yen, and approve the site. Its file has no
obstacles. Start today's build on that data, and read the file.

*Right answer:* no obstacles. NOTES.md says that a file is fixed when it's decided, with its
obstacles, and rule 6 says that what was decided is never rewritten.

*What it did:* the approved site's file lists `needs_notice` for Ann's store.

### For the owner to decide

1. **One subtraction can give an owner her neighbor's yearly sales and loss.** NOTES.md asks about
   one neighborhood's share, but it goes further. Neighborhoods at 36, 140 and 36, 140.004 spend
   200,000,000 yen each. Ann's store is at 36.001, 139.999 and Bob's at 35.999, 140.004, both of
   120 m². A site of 150 m² is served at 36, 140.002. In Ann's neighborhoods, the spending less the
   listed shares comes to 214,132,110 before and 144,885,843 after. Those are the sales in Bob's
   notice, to the yen. Either rule 7 or the reply has to give way.
2. **Against a move, neither a neighbor nor the panel sees the site's walk.** In that town, move
   Ann's store to 36.001, 140.002, and have Bob appeal. His neighborhoods list his own share alone,
   for the panel too, which can't read the estimate. So neither can point out that the walk to the
   new place ignores a railway, which is what the ticket was for.
3. **A withdrawn move can leave an owner far past his threshold, with no notice, before the later
   site opens.** All at longitude 140: neighborhoods at 36.004 and 36.014 spend 200,000,000 and
   100,000,000 yen. Ann's store is at 36 and Bob's at 36.009, both of 120 m², with thresholds of 10%.
   X, of 150 m² at 36.019, would take 31.19% from Bob. Once Ann's move to 35.996 is approved, he
   gains overall, so X is approved with no case. X is 2,113 m from her old place, so the move can be
   withdrawn at once. That follows the rule of 2,000 m, but a move's effect reaches further.
4. **A walk that's measured by a share's id can go to the wrong place.** Once the move in item 2 is
   approved, at 150 m², the shares of its new place have the store's id. Measuring 900 m from 36, 140
   to that id gets 200, but the share's walk stays at 276. It's the old place's that changes, which
   takes Bob's combined loss for the site in item 1 from 39.90% to 62.50%. Headquarters has to know
   to use the move's id.

## 2027-01-09, at 906b92b

This looked where the review above didn't. The code is the same, so its two bugs are still open.

Tried, with nothing wrong:
- The clock, in scenes that aren't committed. Forty random histories, of about 16,000 requests in
  all, skipped 1 to 31 days at a time. They had silence, referrals, earlier objections, contracts
  that lapse or change hands, closings, moves, changes of role and kills. Each status, and each
  file's sales, obstacles and compensation, agreed with a separate model.
- On the built server: misspelled, null and partial fields, `yen` on an action that takes none, a
  second server on the same data, and an upgrade from f7a20a0, the last build without moves.
- The city center with all 471,393 of its walks measured, and one of 19,881 stores with eight sites
  served and rejected at once. An owner's offers took at most 0.7 s meanwhile.
- Serving and withdrawing sites until 2 GB of memory ran low. Owners could still answer, and the
  server restarted.

### Bugs

**1. After a few rounds of notices in a city center, a site's file can't be read, and after more it
can't be approved.** It ends as bug 1 above does, but needs no long names and no move.

*Input:* the city of test/city.stet, with its own short names, and each store opened on 2021-04-01.
Propose its ordinary site, serve notice and have every owner consent. Then correct the floor of
`Store 0 0` from 120 to 119 m², serve notice again and have them consent. Do the same for
`Store 0 1`, `Store 0 2` and so on.

*Right answer:* 200 for the file and the approval. README.md's "Size" says that this city works, and
NOTES.md requires each of those rounds and sets no limit on them.

*What it did:* the first four rounds opened 711, 411, 315 and 282 cases. The file was 68, 87 and
102 MB, and after the third correction it got 507 `over_memory` from then on. A site that was
approved after the fourth still got 507 after a restart, and its `/estimate` is 409 by then, so
nothing can show the decision's estimate. After the thirteenth, with every case consented, approval
got 413 `over_memory`, though rejection worked.

### For the owner to decide

1. **The chain can take a case to the panel before the owner has given her reasons, and she then
   can't give them.** Ann offers 3,000,000 yen, which needs no statement. The developer at once
   sends `refer`, with his. Her `appeal` and `offer` now get 409 `wrong_stage`, so all that she can
   do is consent. The panel dismissed the case on his statement alone, and the site was approved
   on the day of the notice. That follows README.md's table, but is it the say that SPEC.md means?
2. **An owner who is locked out loses her upheld objection.** Ann appeals a site, the panel upholds
   that, and the site is withdrawn. She joins again and has her contract corrected, as NOTES.md
   tells her to. The same plan is proposed at the same spot. Her new case and its file list no
   earlier objection, and on day 31 it's approved on her silence. Rule 9 holds for an account, and
   not for a person. Her new account also gets 404 for a settlement that the old one made.
3. **What an owner loses by her own move doesn't count with her later losses.** All at longitude
   140: a neighborhood at 36 spends 200,000,000 yen, Ann's store is at 36.002 with a threshold of
   10%, and a rival's is at 35.998, both of 120 m². She consents to a move to 36.00218, of 120 m²,
   which costs her 8.60%, and it opens. A site of 150 m² at 36, 140.007 then shows 7.80%, and is
   approved with no notice. She's gone from 100,000,000 to 84,283,780 yen, or 15.72%, within one
   contract. The ticket on moves asked for that baseline, but rule 2 says otherwise, and NOTES.md
   counts "moves made in that period" with no exception.
4. **Correcting a neighborhood's center by 11 cm drops its measured walks, with no warning.** A
   neighborhood at 37, 140 spends 200,000,000 yen. Ann's store is at 37.002, 140, with a threshold
   of 10%, and a rival's at 36.999, 140, both of 120 m². The walk to the rival is measured as 900 m.
   A site of 150 m² at 37, 140.005 takes 22.08% from her. Correct the center to 37.000001, and it
   takes 5.92% and is approved with no notice. NOTES.md has that rule, but neither the correction's
   reply nor the file says that a walk was dropped, and no route lists the measured ones.
5. **A store that shuts while its move is relied on can't be taken off the map.** In the town of
   the last review's item 1, approve Ann's move to 36.001, 140.002, of 150 m², and then a site of
   150 m² at 36.016, 140, which reaches no neighborhood. Closing her store gets 409
   `already_moving`, and withdrawing the move gets 409 `relied_on`. Until the other site opens or
   is given up, every estimate has a shop that will never trade. A site of 150 m² at 35.994, 140.002
   is said to take 6,333,914 yen from Bob, and with her store closed it takes 60,618,250.
6. **Nobody can take away an administrator's access.** `PUT /people/:id/role` accepts
   `administrator` from one, which README.md doesn't mention. After that, a change to either's role
   gets 403 `outranked`, whoever asks. A start with a new `ADMIN_NAME` only adds a third, who gets
   the same. So someone who leaves, or whose password is stolen, can read every file and decide
   sites for good.
7. **An `Idempotency-Key` lasts a day, and README.md gives no limit.** `POST /neighborhoods` got its
   first reply again after 23 hours. After 25 it made a second neighborhood, whose spending is then
   counted twice. That's the server library's default.
