# Reviews

## 2027-01-08, at a3cbd45

**No bug found.** Four gaps that README.md allows could mislead a reader or lose their work, and are
listed below for the owner.

### What was tried

Unless it says otherwise, this was on the released page, in Chromium.

- 511 random markets, with rewrites, endings, weekdays and prices from a kuruş to the site's limit,
  against a model written apart from the code. Prices and causes on several days of each, the cycle's
  two days, the day of the last move and the ledger's count all agreed.
- In throwaway tests, looking for words that the prices contradict: 1.5 million markets that open at
  ₺100.00, every two-shop market with an ending whose product is within 1.5% of 1, at two opening
  prices, and 6,652 of chapter 5's "only a passenger" remarks. Only the first search found any (gap 1).
- About 45 odd ways to type a price or a percentage, Escape and Tab while typing, Escape in a drag, and
  pressing Copy a link, an example or Remove with a number half typed.
- Damaged, cut and percent-encoded links, and copying a link from a site that's served in a folder.
- Closing two shops and then Undo, drafts, Back, a reload, the buttons of chapters 2, 3, 4 and 6, a
  press on the chart, searching the ledger, and the slider's width at 375 px.
- The largest market, with six shops, four rewrites and 6,570 changes. Opening it, an edit and its
  ledger each took under half a second.

### For the owner to decide

1. **A three-year race can be headed "A spiral upward".** Here each price falls on over 770 days and
   rises on at most 12, and they go from ₺100.00 to ₺52.91, ₺45.87 and ₺46.01:

       ?market=low.150.10000.1.25000.0.1111111_2.-3.10000.4000.999999999.1.1111111_low.0.10000.1.999999999.0.1101101

   Burak gives up on day 1,094, so the last lap before the search ends happens to go up, and the map
   names a loop of 1.14655. With his floor at ₺39.00 in place of ₺40.00, it's "A race downward". That
   follows README.md's rule, which goes by the last day on which a loop drove prices. It's rare: 20 of
   the 1.5 million were spirals in which every price ended under its opening, and all 20 had a jump.
   Should one lap outweigh the rest of the story?

2. **A reload loses the reader's market after a look at an example.** Set Cem's floor to ₺77.00, press
   Copycats, and reload. The notice said "The market that you had is kept as Draft 1", but the draft is
   gone, and so is its address, so Back can't bring it. README.md says that drafts last until a reload,
   and the page doesn't. Should it say so, or keep them?

3. **The ending alone can send a price to ₺9,999,999.99.** This is README.md's first question, at its
   worst. Ayla matches Burak's ₺50.20, with a floor of ₺50.00 and no ceiling, and gives up if she's
   pushed too low:

       ?market=1.0.10000.5000.999999999.1.1111111.90_0.0.5020.1.999999999.0.0000000

   She "gave up chasing Burak’s ₺50.20", which is above her floor, and the cause doesn't mention
   rounding. The headline is "A standstill", over "It reaches a million lira on day 1." Without the
   ending she asks ₺50.20.

4. **"A standstill" can head a fall from ₺490.00 to ₺125.90.** This is README.md's second question, and
   its link does what it says. The map's product for it is above 1. I found no such drift with two shops.

### What's called proved

Each of these slips, made in a copy, left all 133 claims proved. So README.md now lists the three jobs
as only tested.

- `Rewrite.new` drops the ending, so that a new rewrite isn't a copy of the rule in force.
- `Seller.updates_on` ignores the weekday.
- `fresh_loops` leaves out the first 30 days' loops, so that the headline never sees them.

## 2027-01-08, second review, at 86e65af

**One bug found.** Three smaller things are listed after it for the owner. Each was seen on the released
page, in Chromium.

### Bug: a steady fall is headed "A spiral upward", and a steady climb "A race downward"

Three shops open at ₺100.00, with no limits, endings or rewrites. Ayla goes 8% below the cheapest on
Tuesdays, Burak 13% above Ayla on Saturdays, and Cem 9% below Burak on Thursdays:

    ?market=low.-80.10000.1.999999999.0.0100000_0.130.10000.1.999999999.0.0000010_1.-90.10000.1.999999999.0.0001000

- **The right answer** is "A race downward". From day 28 to the end of the chart, every price is lower
  than it was a fortnight before. They're near ₺23 after a year, and end at ₺1.21, ₺1.31 and ₺1.32. A
  model written apart from the code agrees, and has them stop near ₺0.15 if it's left to run.
- **The page says** "A spiral upward", over a chart that goes down from end to end. On day 1,088, the map
  lists a loop of "0.92 × 0.91 × 1.13 = 0.946036", but gives "0.92 × 1.13 = 1.0396" as "The loop behind
  the result".

The reverse happens too. These prices climb every fortnight, from ₺100.00 to ₺7,729.85, ₺7,729.85 and
₺6,879.57, and would go on to the site's limit. It should be "A spiral upward". The page says "A race
downward", and puts it down to a loop of 0.979:

    ?market=low.100.10000.1.999999999.0.0000010_high.80.10000.1.999999999.0.0001000_high.-110.10000.1.999999999.0.0100000

It can be reached in chapter 4 as well. Put Ayla 6% below on Saturdays only, with a floor of ₺10, Burak
8% above on Wednesdays only, and Cem 4% below on Sundays only. Prices sink to ₺13.16, ₺14.21 and ₺13.44,
under "A spiral upward".

README.md's rule gives these headlines, and it warns that the trend isn't proved. I count it as a bug
all the same, since SPEC.md's purpose is to show whether prices spiral or race and which loop drives
them, and here the page gives the opposite of both. It goes beyond the first review's gap 1, where a
late jump really did send prices up: nobody jumps here, and the trend never turns.

Of 500,000 markets of three or four shops, most of which update once a week, 70 were spirals in which
every price lost over two thirds, and 16 were races in which every price more than tripled. All those
that I looked at were still moving after three years.

### For the owner to decide

1. **The map can blame a rival that a shop left long ago.** Here, on day 40, the price under the map says
   that Ayla "on day 30, matched Cem’s ₺100.00". The map has "Ayla blames Burak", −2.0% and "The loop"
   of 1.127, and keeps them on every later day:

       ?market=1.-20.10000.1.999999999.0.1111111_0.150.10000.1.999999999.0.1111111_low.0.10000.1.999999999.0.0000000~0.30.2.0.1.999999999.0.1111111~1.30.0.150.1.999999999.0.0000000

   Burak's idle price does lead back to that loop, and a test wants a loop's arrows to go round it. But
   the map's label for a screen reader is "Who caused whose latest change". About one generated market
   in 700 ended with an arrow that was over a month behind. Should a loop that has broken up say so?

2. **A double click on "Remove this rewrite" can remove two, with no way back.** In the bazaar, give Ayla
   rewrites on days 20 and 30, and double-click the first one's button. The second slides under the
   pointer and goes too. Unlike closing a shop, this leaves no Undo and no draft.

3. **On a phone, scrolling past a chart changes its day.** At 375 px, swipe up from the middle of the
   bazaar's chart. The page scrolls, and day 96 becomes day 44, as does the day on the buttons that add
   a rewrite. A swipe that starts on a number leaves the number alone.

### What was tried

- 1.4 million markets in throwaway tests, with few update days and many shops that watch the cheapest or
  dearest, comparing the headline with the trend. In 400,000 of them, which had mixed opening prices and
  some rewrites, the map's arrows were also compared with each shop's latest cause.
- 40 runs of 30 random presses, drags and keys in the last chapter. After each, the controls, words and
  chart matched a fresh load of the address, and the prices matched the separate model.
- The bazaar's ledger through all its pages, sorted both ways by each column, and filtered by shop.
- Touch drags, swipes and taps in chapters 2 to 7, a drag released far from its number, double clicks,
  and replacing the market three times running.
- Leaving the page and coming Back, with and without the browser's page cache, and opening it as
  index.html.
- The guess, the figures that chapter 6 quotes, and a six-shop loop at 320 px in dark mode.
