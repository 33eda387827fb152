# The Million Lira Paperback

An interactive essay on how secondhand booksellers' pricing robots spiral upward, race downward or
fall into a cycle. You guess next month's price, take over two shops' percentages and watch the
staircase, add floors, ceilings and update days, hunt for the loop behind five shops' prices, try
four cures for a spiral that's under way, and end with a market of your own that you can send as a link.

Drag any underlined number, step it with the arrow keys, or click it and type. Escape takes back a
drag. Play or the slider moves through the days, and Ledger lists every change with its cause. A tap
or a sideways drag on the day-by-day chart chooses a day too. A touch that scrolls the page leaves the
day, Play and the guess as they were.

It's written in Stet, whose pages are experimental. It has no server, and has only been tried in
Chromium.

    stet run --watch                  # serves the page
    stet prove --thorough             # proves the claims
    stet test --thorough --scripts    # runs the tests, some of them in Chromium
    stet release                      # writes the site to site/dist

## The rules that it keeps

These are proved for every market that the page can hold, and on every day, including the days after a
repeat. A *rewrite* gives a shop a new rule from a later day, and the *ending* is the choice to end
prices in 90 kuruş. Each has its own section below.

Prices:

- **Prices are exact.** A price is a whole number of kuruş. A percentage of one is rounded to the
  nearest kuruş, and a half goes up.
- **The ending is the nearest.** With it on, that amount then goes to the nearest price that ends in 90
  kuruş, and halfway goes up. So each new price ends in 90, or is the shop's floor or ceiling. A change
  is recorded as rounded just when the ending moved the price and no limit overruled it.
- **Floors and ceilings hold.** Every day, the opening day included, ends with each price within its
  shop's limits. Those come from the shop's latest rewrite so far, if it has one.
- **Every change names its rival.** A price only moves to what the shop's rule gives that day. The
  change records the old and new prices, the percentage, the rival that the shop watches, and what that
  rival was asking at that moment. If two rivals tie, it names the earlier.
- **Nobody skips a turn, or takes an extra one.** A shop applies its rule on each of its update days.
  It moves on no other day, unless its own rewrite that day has left its price outside the new limits.
- **A rewrite never changes the past.** Before its day, every price and change is what it would be
  without it.

How a market ends:

- **A cycle is real, and lasts forever.** One is declared only when every price and the place in the
  schedule match an earlier day's, and something moved in between. Neither day is before the last
  rewrite. Every later lap has the same prices and changes. No such repeat in the first three years is
  overlooked.
- **A false alarm is real.** In chapter 4's false alarm, the prices leave and come back on another
  weekday, and the next day goes differently. It shows the first, if there's one before the search ends.
- **A stop is final, and its reason is true.** Nothing moves after the day that's named. The reason is
  found under the last rules, by going from the shop that moved last to its rival, and so on. That
  reaches a shop that never updates, a shop that a limit is holding, or a loop in which each shop asks
  just what its rule rounds to. Such a loop's percentages are said to cancel only if they multiply to
  exactly 1. Otherwise rounding is blamed.
- **A jump that's named really happens.** That shop gives up, and its price rises to the one that's
  named, on that day or in every lap of the cycle. It's the first since the last rewrite, or the first
  in the cycle. If there's such a jump, one is named.
- **The headline follows the loops.** After a spiral, a loop is named whose percentages multiply to more
  than 1. One of its laps raised a price, and some price ends higher than it was before that lap. A race
  is the reverse. With rewrites, that lap is from the last one's day or later.
- **The whole story outweighs the last lap.** Say that a market doesn't cycle, and its loops have driven
  prices both ways. If every shop that moved ends lower than it opened, it's a race. If every one ends
  higher, and nobody jumped, it's a spiral. With rewrites, all of that counts from the last one.

  **This rule has a limit.** If the shops that moved don't all end on one side of their openings, or all
  end higher after a jump, or loops only ever drove one way, the latest loops still decide. One lap is
  then enough, so the headline can go against most of the chart. Here three shops sink from about ₺100
  to about ₺1.30 under "A spiral upward", because Ayla opened at ₺1.00:

      ?market=low.-80.100.1.999999999.0.0100000_0.130.10000.1.999999999.0.0000010_1.-90.10000.1.999999999.0.0001000

- **A drift is real.** One is named only where the headline would otherwise be "A standstill" or "Too
  soon to tell", and some shop's price went that way by at least ten kuruş over a stretch of days. With
  rewrites, that stretch is from the last one. A lap is put down to rounding just when it moved the
  price, no limit or jump had a part in it, and its percentages don't multiply that way. Finding ten such
  laps running, and which drift is first, are only tested.

Who is to blame:

- **A trail of blame is unbroken.** It starts with the change that set a price. Each further step is
  the named rival's last change before that, which set the very price that was answered. It ends only
  at a shop that has come up already, or at an opening price.
- **A loop is real, and none is missed.** A loop is the part of a trail that comes back on itself, with
  its shops in the order that they blamed each other. Its product is exactly that of the percentages in
  those changes. The loop behind each shop's price is listed, unless it shares a shop with a listed one
  that's at least as new. No shop is in two.
- **A loop that's drawn as driving is unbroken.** Unless a listed loop is found to be an earlier one,
  each of its shops' latest changes names the next shop round it.
- **A cycle's loop goes round within it.** All its moves come after the earlier of the cycle's two
  matching days. One is named if the map lists such a loop on any day shown from then on.

The controls:

- A new rewrite is refused just when the market has four, or the shop has one that day. The days shown
  run at least a week past the last rewrite.
- A percentage that's typed with no sign or word stays on the side that was showing, below or above,
  unless it's zero.

The proofs cover the numbers behind the page, and not what it draws. These are only tested.

- Turning those numbers into words, ledger rows, arrows and charts, and that each figure is given the
  right market and day. That includes rounding a loop's product for print, that an arrow names the same
  rival as the cause beneath it, and that a loop is only called an earlier one once a shop has left it.
- That a new rewrite starts as a full copy of the rule then in force.
- That the headline is given every loop since the last rewrite, or since the opening, to judge.
- That a standstill never hides a price which more than doubled or halved, passing through over 15
  values on the way. It's tried on 2,000 markets, on 2,000 more from their last rewrite, and on 2,000
  with endings. It isn't true of every market, since a drift needs ten laps running.
- That a drift is found, against a plain reading of the ledger in 1,000 markets, and that a ring whose
  prices have all gone far has a headline which says that way.
- That the headline after a rewrite is that of a market which opened the night before.
- That a market in which nobody uses the ending has the prices, causes, words and link that it always
  had. A checksum of 1,000 markets is kept from before there were rewrites, and one of 1,000 with
  rewrites from before there was an ending.
- Moving and removing a rewrite, what closing a shop does to the rewrites, Undo and double clicks.
- That two rings of shops which run far apart are both in the headline.
- That two shops with no limits and no ending spiral or race as their percentages multiply, unless the
  product is within a thousandth of 1.
- Which days are a shop's update days, given the weekdays that were chosen, and that an opening price
  outside the limits goes to the nearer one. Generated markets are compared with a plain model, change
  by change.
- The first day at a million lira.
- That a touch which scrolls the page changes nothing, with Chromium's emulated touch.
- That the day slider is at least half as wide as its figure, in windows from 320 to 1,280 px.
- The order in which several loops are listed, and what's said of a robot that the reader switches off.
- That a typed number is read as the one that was meant, reading links, and keeping the reader's market
  in the address and in drafts.

Two things are checked as the page runs, wherever the compiler can't prove them: that a control leaves
a valid market, with each floor at or under its ceiling, a rival for everyone and only possible
rewrites, and that a figure only asks about a shop and a day that the history has.

## What the brief left open

- There are two to six shops, and a percentage goes from 50% below to 50% above, in tenths.
- The marketplace takes ₺0.01 to ₺9,999,999.99. Those are the limits of a shop with none of its own,
  so even a spiral ends.
- Shops take turns in alphabetical order, and each sees what the earlier ones did that day. When
  rivals tie for cheapest or dearest, the earlier is named.
- A seller who would go under their floor either stays on it or jumps to their ceiling. The jump is
  what makes most cycles. A seller with no ceiling of their own may give up too, and jumps to the
  marketplace's limit.
- A change names only the rival whose price was used, even if another's jump made that rival the
  cheapest.
- Update days are weekdays. The schedule returns every week, or every day if each shop updates daily
  or never. A repeat in which nothing moves isn't called a cycle.
- The search for a repeat stops after three years, and the page then says that it found none.
- The loop that drives a price is found by following each change back to the rival's change before
  it, until a shop comes up twice. If two such loops share a shop, the newer is shown. The map also
  names the loop behind the verdict, on a day when no price leads back to it.
- A shop's arrow and percentage on the map are those of its latest change, like its cause beneath. If one
  of a listed loop's shops has since made a change that names another rival, it's labeled "An earlier
  loop" and isn't drawn as driving, even if that shop has turned back. It keeps its shops and product.
- Not every cycle has a loop to name: about one generated cycle in 6,000 has none that goes round
  within it. The map then adds, on every day, "No single loop of rules explains this cycle.", and
  doesn't guess at a better one. This goes by the loops that the map shows. In most such cycles a
  trail does close, but its loop always gives way to a newer one through a shop that has stopped.
- A loop drives prices up if its percentages multiply to more than 1, its latest lap raised a price,
  and some price ends higher than it was on the eve of that lap. Down is the reverse. Unless the whole
  story outweighs it, a market that doesn't cycle is named for the last day on which a loop drove it, so
  a spiral that turns into a race is called a race. An earlier loop among other shops counts too, if it
  drove prices one way and each of its shops ends further that way than it opened. A standstill is a
  market that has stopped, that no loop ever drove, and that has no drift.
- Where the whole story decides, and none of those loops went its way, the loop behind the result is
  the last one that did.
- Where no loop drove prices, it's "A drift upward" or "A drift downward" if a shop's price went that way
  in ten laps running, with no limit or jump in them, and no lap's percentages push that way. The words
  beneath then begin "Rounding moved these prices, not the percentages." That goes for either kind of
  rounding, and only for laps since the last rewrite. The map names no loop behind a drift.
- Laps are running if each begins from the price at which the one before ended. So a line that zigzags
  can drift, where two prices chase each other round a ring. Of two drifts, the earlier is the one that
  finishes its tenth lap first.
- A headline doesn't need prices to move far. The words under it say when rounding stopped them.
- A jump is a rise in price made by giving up. The words under a headline end with the market's first
  jump, or in a cycle, with the first after the earlier of the two matching days. Of two on one day,
  the earlier shop's is first. With no such jump, they add nothing. A shop that gives up on the day
  when a rewrite lowers its ceiling may come down to that ceiling, and that isn't called a jump.
- A typed price may have one currency mark, before or after it: "₺", or "TL" in either case.
- A percentage that's typed with a minus or "below" is below. Otherwise a plus or "above" makes it
  above, and a bare number keeps the side that was showing. Zero is shown as above, and counts as above.
- In chapter 5, a shop that's switched off is judged with every robot on, on the last day shown. It's a
  link if it's in one of that day's loops, or if going from each shop to the rival that it watches at
  that day's prices leads back to it. Otherwise it's a passenger.
- Only the last chapter's market survives a reload, by way of the address. If an example, a closed
  shop, a removed rewrite or Undo replaces one that the reader made, it's kept as a draft beside the
  examples, until the page is reloaded.
- Closing a shop or removing a rewrite offers Undo, for the latest one only. A double click or tap
  takes away just one.

## Rewrites

- A rewrite gives one shop a whole new rule from a day between 1 and 365: percentage, rival, floor,
  ceiling, what it does at the floor, update days and ending. A market has up to four. A shop may have
  several, but a second on the same day is refused.
- In the last chapter, each shop has a button that adds one on the day shown, or the nearest in range.
  It starts as a copy of the rule then in force, and is independent afterward. It can be edited, day
  included, or removed.
- The new rule holds from that shop's turn on that day. If its price is outside the new limits, its
  robot takes that turn even if it isn't due, and names its rival as usual. Otherwise it waits for its
  next update day.
- Both matching days of a cycle or a stop are on or after the last rewrite's day. The last rules
  settle the schedule, and the reason for a stop. The search still ends on day 1,095.
- The headline and the jump that's named count only moves made on or after that day, as if the market
  had opened the night before. The headline reads "From day 60: a standstill", and a line beneath
  gives the unrewritten market's: "Without rewrites: a spiral upward." The first million and the day
  of the last move go by the whole story.
- The days shown run at least a week past the last rewrite. The chart marks each rewrite in its shop's
  color, and draws each limit only over the days when it holds. A switch, on at first, adds pale lines
  for the prices without rewrites.
- The prices under the chart, the ledger, the map and a loop's product use the percentage with which
  each change was made.
- Links, reloads, drafts and Undo carry rewrites. Closing a shop drops its rewrites, and a rewrite that
  watched it turns to the cheapest rival.

The ticket left these open.

- The map's trails go by the whole story, so one lap can mix old and new percentages. The loop behind
  the verdict is named beside the day's own if their percentages differ, even with the same shops. A
  shop that hasn't moved yet shows the percentage in force on that day.
- A day that's dragged or stepped passes over one on which the shop has another rewrite. Typing that
  day, or adding a rewrite on it, is refused with a notice. A shop's rewrites are listed in the order
  that they were added.
- The price axis makes room for the pale lines while they're on.
- In "Second thoughts", a button resets its cure's numbers and leaves the day shown alone. The old
  rule's day can't be dragged to the ceiling's, or before it.

## Ending in 90 kuruş

- In the last chapter, each shop's rule and each rewrite either "Rounds to the kuruş" or "Ends in 90
  kuruş". The examples and a new shop start with the first, and a new rewrite copies the choice.
- With the ending on, the robot takes its percentage to the kuruş, and then goes to the nearest price
  that ends in 90 kuruş. Halfway goes up, so ₺100.40 becomes ₺100.90. Rivals see the price that it asks.
- If the ending moved the price, the cause adds ", then rounded", under the chart and in the ledger.
  The map and a loop's product still use the percentages.
- An opening price stays as it was typed. A rewrite that only switches the ending on waits for the
  shop's next update day.
- Links, reloads, drafts and Undo carry the choice.
- Floors and ceilings outrank the ending, and it's the rounded price that's held against them. With a
  floor of ₺50.00, ₺50.20 would become ₺49.90, so the shop stays on its floor or gives up. With a floor
  of ₺49.60, ₺49.50 becomes ₺49.90, and the floor plays no part.

The ticket left these open.

- A shop that's held at a limit, or jumps to its ceiling, asks just that limit, whatever it ends in.
  Nothing is rounded afterward, so the cause never adds ", then rounded".
- The lowest price that ends in 90 kuruş is ₺0.90, so anything less goes up to it.

## A link's form

A link ends with `?market=`, the shops in order with `_` between them, and then each rewrite after a `~`.

    a shop      RIVAL.PERCENTAGE.OPENING.FLOOR.CEILING.AT_FLOOR.DAYS[.90]
    a rewrite   SHOP.DAY.RIVAL.PERCENTAGE.FLOOR.CEILING.AT_FLOOR.DAYS[.90]

Shops count from 0, and a rival is a shop, `low` or `high`. A percentage is in tenths, and prices are
in kuruş. AT_FLOOR is 0 to stay and 1 to jump, and DAYS has a 0 or a 1 for each day from Monday. A rule
that ends its prices in 90 kuruş has `.90` after its days, and one that rounds to the kuruş has nothing
there. This is the first spiral, with Burak only 2% above from day 60:

    ?market=1.-20.10000.1.999999999.0.1111111_0.150.10000.1.999999999.0.1111111~1.60.0.20.1.999999999.0.1111111

And this is the first spiral with Ayla's ending on:

    ?market=1.-20.10000.1.999999999.0.1111111.90_0.150.10000.1.999999999.0.1111111

A market in which nobody uses the ending has the link that it always had. A link with an
impossible rewrite or any other ending is damaged, so the page says so and opens the bazaar.

## The code

It's all in site/src, with each file's tests and styles beside it.

| Part | Files |
|-|-|
| The rules and their claims | money, week, seller, rewrite, market, history, blame, brake, jump, drift, verdict |
| Text and geometry | amounts, wording, link, axis, steps |
| A chapter's state and controls | experiment, controls, scrubber, sharing |
| The figures | plate, plot, staircase, timeline, loop_map, ledger |
| The essay | app, masthead, chapters/, prose, and scenes, which has its markets |

It uses Stet's look, icons, tabs, dialog, toasts and data table. It leaves out the range slider,
because a floor and a ceiling are meant to be dragged in their sentence, and can be nine powers of
ten apart. The few prices under a chart are its legend, so they're a list and not a data table.
