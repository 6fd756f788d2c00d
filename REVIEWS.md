# Reviews

## 2027-01-09, at bbf34fc

Tried on the built server, with nothing wrong:
- The ticket's cases 1 to 5, strangers, a store that changes hands, and a barred panel member.
- 1,050 estimates in 150 random towns, with moves, measured walks and closings, against a separate
  model. They agreed to the yen, and so did the neighborhoods of their 819 cases.
- Odd JSON and text, the edges of numbers and dates, paging, repeats and a restart after a kill.
- Decisions, notices and answers that race, 40 times each.

The clock wasn't moved, so the rules on 30 days' silence were only read.

### Bugs

**1. In a city center, a move can't be decided, and an approved site's file can't be read.**

*Input:* the city of test/city.stet, with 100 stores a km². Open each store on 2021-04-01, which is
within the contracts, and give it a Japanese name of about 24 characters, such as
`サンライズマート大阪中央区南本町31丁目31番店`. Propose that script's move, serve notice and have every
owner consent. Withdraw it, and do the same with its ordinary site.

*Right answer:* 200 for each file and decision. SPEC.md gives headquarters a decision file, and
README.md's "Size" says that this city works even where every store is a recent opening. The only
failures that it names are at 150 stores a km².

*What it did:*
- The move's 497 notices were served. Then its file got 507 `over_memory`, and approving or
  rejecting it got 413 `over_memory` every time. It could only be withdrawn.
- The ordinary site's file got 200 until its 711 notices were served, and 507 from then on. The site
  was approved, and its file still got 507 after a restart.
- With 200-character names and only every second store a recent opening, neither could be served or
  rejected. The site got 413, and the move got 500 `unsure`, with nothing saved.

It all worked with names like `Store 0 0`, or with the Japanese names and half of the stores recent.
With the short names, the served files were 68 MB and 72 MB. README.md gives 52 MB and 75 MB.

**2. A file that an earlier build decided gains an obstacle.** This needs data from before 3e7aed6.

*Input:* on a build of cd93196, set up README.md's example, serve notice and have Ann consent.
Correct the neighborhood's spending to 210,000,000 yen, and approve the site. Its file has no
obstacles. Start today's build on that data, and read the file.

*Right answer:* no obstacles. NOTES.md says that a file is fixed when it's decided, with its
obstacles, and rule 6 says that what was decided is never rewritten.

*What it did:* the approved site's file lists `needs_notice` for Ann's store.

### For the owner to decide

1. **One subtraction can give an owner her neighbor's yearly sales and loss.** NOTES.md asks about
   one neighborhood's share, but it goes further. Neighborhoods at 36, 140 and 36, 140.004 spend
   200,000,000 yen each. Ann's store is at 36.001, 139.999 and Bob's at 35.999, 140.004, both of
   120 m². A site of 150 m² is served at 36, 140.002. In Ann's neighborhoods, the spending less the
   listed shares comes to 214,132,110 before and 144,885,843 after. Those are the sales in Bob's
   notice, to the yen. Either rule 7 or the reply has to give way.
2. **Against a move, neither a neighbor nor the panel sees the site's walk.** In that town, move
   Ann's store to 36.001, 140.002, and have Bob appeal. His neighborhoods list his own share alone,
   for the panel too, which can't read the estimate. So neither can point out that the walk to the
   new place ignores a railway, which is what the ticket was for.
3. **A withdrawn move can leave an owner far past his threshold, with no notice, before the later
   site opens.** All at longitude 140: neighborhoods at 36.004 and 36.014 spend 200,000,000 and
   100,000,000 yen. Ann's store is at 36 and Bob's at 36.009, both of 120 m², with thresholds of 10%.
   X, of 150 m² at 36.019, would take 31.19% from Bob. Once Ann's move to 35.996 is approved, he
   gains overall, so X is approved with no case. X is 2,113 m from her old place, so the move can be
   withdrawn at once. That follows the rule of 2,000 m, but a move's effect reaches further.
4. **A walk that's measured by a share's id can go to the wrong place.** Once the move in item 2 is
   approved, at 150 m², the shares of its new place have the store's id. Measuring 900 m from 36, 140
   to that id gets 200, but the share's walk stays at 276. It's the old place's that changes, which
   takes Bob's combined loss for the site in item 1 from 39.90% to 62.50%. Headquarters has to know
   to use the move's id.
