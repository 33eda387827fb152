# Reviews

## 2027-01-08, at a3cbd45

**No bug found.** Four gaps that README.md allows could mislead a reader or lose their work, and are
listed below for the owner.

### What was tried

Unless it says otherwise, this was on the released page, in Chromium.

- 511 random markets, with rewrites, endings, weekdays and prices from a kuruş to the site's limit,
  against a model written apart from the code. Prices and causes on several days of each, the cycle's
  two days, the day of the last move and the ledger's count all agreed.
- In throwaway tests, looking for words that the prices contradict: 1.5 million markets that open at
  ₺100.00, every two-shop market with an ending whose product is within 1.5% of 1, at two opening
  prices, and 6,652 of chapter 5's "only a passenger" remarks. Only the first search found any (gap 1).
- About 45 odd ways to type a price or a percentage, Escape and Tab while typing, Escape in a drag, and
  pressing Copy a link, an example or Remove with a number half typed.
- Damaged, cut and percent-encoded links, and copying a link from a site that's served in a folder.
- Closing two shops and then Undo, drafts, Back, a reload, the buttons of chapters 2, 3, 4 and 6, a
  press on the chart, searching the ledger, and the slider's width at 375 px.
- The largest market, with six shops, four rewrites and 6,570 changes. Opening it, an edit and its
  ledger each took under half a second.

### For the owner to decide

1. **A three-year race can be headed "A spiral upward".** Here each price falls on over 770 days and
   rises on at most 12, and they go from ₺100.00 to ₺52.91, ₺45.87 and ₺46.01:

       ?market=low.150.10000.1.25000.0.1111111_2.-3.10000.4000.999999999.1.1111111_low.0.10000.1.999999999.0.1101101

   Burak gives up on day 1,094, so the last lap before the search ends happens to go up, and the map
   names a loop of 1.14655. With his floor at ₺39.00 in place of ₺40.00, it's "A race downward". That
   follows README.md's rule, which goes by the last day on which a loop drove prices. It's rare: 20 of
   the 1.5 million were spirals in which every price ended under its opening, and all 20 had a jump.
   Should one lap outweigh the rest of the story?

2. **A reload loses the reader's market after a look at an example.** Set Cem's floor to ₺77.00, press
   Copycats, and reload. The notice said "The market that you had is kept as Draft 1", but the draft is
   gone, and so is its address, so Back can't bring it. README.md says that drafts last until a reload,
   and the page doesn't. Should it say so, or keep them?

3. **The ending alone can send a price to ₺9,999,999.99.** This is README.md's first question, at its
   worst. Ayla matches Burak's ₺50.20, with a floor of ₺50.00 and no ceiling, and gives up if she's
   pushed too low:

       ?market=1.0.10000.5000.999999999.1.1111111.90_0.0.5020.1.999999999.0.0000000

   She "gave up chasing Burak’s ₺50.20", which is above her floor, and the cause doesn't mention
   rounding. The headline is "A standstill", over "It reaches a million lira on day 1." Without the
   ending she asks ₺50.20.

4. **"A standstill" can head a fall from ₺490.00 to ₺125.90.** This is README.md's second question, and
   its link does what it says. The map's product for it is above 1. I found no such drift with two shops.

### What's called proved

Each of these slips, made in a copy, left all 133 claims proved. So README.md now lists the three jobs
as only tested.

- `Rewrite.new` drops the ending, so that a new rewrite isn't a copy of the rule in force.
- `Seller.updates_on` ignores the weekday.
- `fresh_loops` leaves out the first 30 days' loops, so that the headline never sees them.
