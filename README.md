# The Million Lira Paperback

This is an interactive essay on how an ordinary secondhand novel comes to cost a million lira.
Booksellers leave their prices to robots, and each robot asks a little more or a little less than a
rival. Between them, the prices spiral upward, race downward or fall into a cycle.

In its seven chapters, you guess next month's price, take over two shops' percentages, add floors and
ceilings, change the days on which robots run, hunt for the loop behind five shops' prices, and try
four cures for a spiral. The last chapter is a market of your own, which you can send as a link.

## Running it

The page has no server. It's written in Stet, whose pages are experimental, and it has only been
tried in Chromium.

    stet run --watch                  # serves the page
    stet prove --thorough             # proves the claims
    stet test --thorough --scripts    # runs the tests, some of them in Chromium
    stet release                      # writes the site to site/dist

While the first command is running, open this link:

    http://127.0.0.1:8080/?market=1.-20.10000.1.999999999.0.1111111_0.150.10000.1.999999999.0.1111111#sandbox

The last chapter opens with two shops that both start at ₺100.00. Every day, Ayla asks 2% less than
Burak, and then Burak asks 15% more than Ayla. Above the chart, the page says:

> **A spiral upward**
>
> It reaches a million lira on day 78. Nothing moves after day 98: the site won’t let Burak ask more
> than ₺9,999,999.99.

The prices beneath the chart end at ₺9,799,999.99 and ₺9,999,999.99. Move the slider to day 1, and
you'll see how it began:

    Ayla   ₺98.00   went 2.0% below Burak’s ₺100.00
    Burak  ₺112.70  went 15.0% above Ayla’s ₺98.00

You can drag any underlined number, step it with the arrow keys, or click it and type. Play moves
through the days, "The loop" is a map of who follows whom, and Ledger lists every price change.

## The rules

### Shops and prices

- A market has two to six shops. Each has an opening price and a *rule*, which gives the rival that
  it watches, its percentage, its floor and ceiling, what it does at the floor, the weekdays on which
  it updates, and how it rounds. The rival is a named shop, the cheapest or the dearest, and a tie goes
  to the earlier shop. The percentage goes from 50% below to 50% above, in tenths.
- A price is a whole number of kuruş, a hundred to the lira. The marketplace takes ₺0.01 to
  ₺9,999,999.99. Those are the limits of a shop with none of its own, so even a spiral ends.
- An opening price is never rounded. If it's outside the shop's limits, it goes to the nearer one.
- Shops take turns in alphabetical order, and each sees what the earlier ones did that day. A shop
  applies its rule on each of its update days.
- The robot takes its percentage of the rival's price to the nearest kuruş, and a half goes up.
- In the last chapter, a rule can be set to "Ends in 90 kuruş". The robot then goes on to the nearest
  such price, and that's what its rivals see. Halfway goes up, so ₺100.40 becomes ₺100.90, and the
  lowest is ₺0.90. The examples and a new shop start with "Rounds to the kuruş".
- The limits come last, so every day ends with each price within them. A shop that would pass its
  ceiling asks just that. One that would go under its floor either stays on it, or gives up and goes to
  its ceiling, even if that's the marketplace's. So with prices that end in 90, ₺50.20 becomes ₺49.90
  and meets a floor of ₺50.00, while ₺49.50 becomes ₺49.90 and clears a floor of ₺49.60.
- A *jump* is a rise in price that's made by giving up. Jumps are what make most cycles.
- Every change records its old and new prices, its percentage, the rival that caused it, and what that
  rival was asking at that moment. It names only that rival, even if another's jump made that one the
  cheapest. The cause adds ", then rounded" if rounding to 90 moved the price and no limit overruled it.

### Rewrites

- A *rewrite* gives one shop a whole new rule, from its turn on a day between 1 and 365. It changes
  nothing before that day. A market has up to four, and a shop can't have two on one day.
- If the shop's price is outside its new limits, it takes that turn even if it isn't due, and names its
  rival as usual. Otherwise it waits for its next update day. No shop moves out of turn for any other
  reason.
- The prices under the chart, the ledger and the map use the percentage with which each change was
  made. So one loop can mix old and new percentages.

### Cycles and stops

- The page looks for a *repeat*, which is two days that end with the same prices, at the same place
  in the schedule. The schedule returns every week, or every day if each shop updates daily or never.
  Neither day may be before the last rewrite, and the last rules settle the schedule. The search ends
  after three years, on day 1,095.
- A repeat is a *cycle* if something moved between its two days, and it then goes round forever.
  Otherwise it's a *stop*, and nothing ever moves again.
- A stop's reason is found under the last rules, by going from the shop that moved last to its rival,
  and so on. That reaches a shop that never updates, a shop that a limit is holding, or a ring in which
  each shop asks just what its rule rounds to. The ring's percentages are said to cancel only if they
  multiply to exactly 1. Otherwise rounding is blamed.
- Chapter 4 shows the first *false alarm*, if there's one before the search ends. In it, the prices
  leave and come back on another weekday, and the next day goes differently.

### Loops and the map

- A *trail* starts with the change that set a price. Each further step is the named rival's last change
  before that, which set the very price that was answered. It ends at an opening price, or at a shop
  that has come up already.
- A *loop* is the part of a trail that comes back on itself, with its shops in the order that they
  blamed each other. A *lap* is one change by each of them, and the loop's product is exactly that of
  the percentages in the lap, however the prices were rounded.
- The map lists the loop behind each shop's price on the day shown, and its trails go back past any
  rewrite. If two loops share a shop, only the newer is listed.
- A shop's arrow and percentage are those of its latest change. A shop that hasn't moved yet shows the
  percentage then in force.
- Once one of a listed loop's shops has made a change that names another rival, it's labeled "An earlier
  loop" and isn't drawn as driving, even if that shop has turned back. It keeps its shops and product.
- The map also names the loop behind a spiral, a race or a cycle, unless it already lists one with the
  same shops and percentages. It names none behind a drift.
- A cycle's loop is one that the map lists on some day shown, and whose changes all come after the
  earlier matching day. About one generated cycle in 6,000 has none, mostly because a newer loop through
  a stopped shop hides it. The map then says on every day, "No single loop of rules explains this cycle."
- In chapter 5, a shop that you switch off is judged with every robot on, on the last day shown. It's a
  link if it's in one of that day's loops, or if going from each shop to the rival that it watches at
  that day's prices leads back to it. Otherwise it's a passenger.

### The headline

With rewrites, the headline counts only the changes from the last one's day, as if the market had
opened the night before. It then reads like "From day 60: a standstill", and a further line gives the
headline "Without rewrites".

A loop *drives* prices up if its product is more than 1, its latest lap raised a price, and some price
ends higher than it was just before that lap. Down is the reverse, and prices needn't move far. The
first of these rules that applies decides the headline.

1. **A cycle** is headed with its length.
2. **The whole story outweighs the last lap,** where loops have driven prices both ways. If every shop
   that moved ends lower than it opened, it's a race. If every one ends higher, and nobody jumped, it's a
   spiral. If none of the latest loops went that way, the loop behind the result is the last that did.
3. **The latest loops** decide between "A spiral upward", "A race downward" and "A spiral and a race at
   once". They're those that drove prices on the last day that any did, so a spiral that turns into a
   race is a race. An earlier loop among other shops counts too, if it drove prices one way and each of
   its shops ends further that way than it opened.
4. **A drift,** upward or downward, is when rounding of either kind takes a shop's price that way for ten
   laps running. No limit or jump may have a part in them, and no lap's percentages may push that way.
   Laps are running if each begins from the price at which the one before ended, so a line that zigzags
   can drift. Of two drifts, the first to finish its tenth lap decides.
5. Anything else is **"A standstill"** if it has stopped, and **"Too soon to tell"** if it hasn't.

**The whole-story rule has a limit.** If the shops that moved don't all end on one side of their
openings, or all end higher after a jump, or loops only ever drove one way, the latest loops still
decide. One lap is then enough, so the headline can go against most of the chart. Here three shops sink
from about ₺100 to about ₺1.30 under "A spiral upward", because Ayla opened at ₺1.00:

    ?market=low.-80.100.1.999999999.0.0100000_0.130.10000.1.999999999.0.0000010_1.-90.10000.1.999999999.0.0001000

The words under the headline say these things, in this order.

- After a drift, they say "Rounding moved these prices, not the percentages."
- If a price climbs to a million lira, they give the first such day, unless the market cycles or a shop
  opened that high.
- They give a cycle's two matching days, or the day of the last change and the reason for the stop, or
  say that nothing has repeated. That day and the first million may be from before a rewrite.
- They name the first jump, if there is one, since the last rewrite or the opening. In a cycle, it's the
  first after the earlier matching day. Of two on one day, the earlier shop's is first. Giving up and
  coming down to a ceiling that a rewrite has just lowered isn't a jump.

### Charts and controls

- The days shown run at least a week past the last rewrite. The chart marks each rewrite in its shop's
  color, and draws each limit only over the days when it holds. A switch, on at first, adds pale lines
  for the prices without rewrites, and the price axis then makes room for them.
- A tap or a sideways drag on the day-by-day chart chooses a day. A touch that scrolls the page leaves
  the day, Play and the guess as they were. Escape takes back the drag of a number.
- A typed price may have one currency mark before or after it, which is "₺", or "TL" in either case.
- A percentage that's typed with a minus or "below" is below. Otherwise a plus or "above" makes it
  above, and a bare number keeps the side that was showing. Zero is shown as above, and counts as above.
- In chapter 6, a button resets its cure's numbers and leaves the day shown alone. The day on which the
  old rule comes back is always after the ceiling's.

### Your own market

- Each shop has a button that adds a rewrite on the day shown, or the nearest in range. It starts as a
  full copy of the rule then in force, and is independent afterward. You can edit it, day included, or
  remove it. A shop's rewrites are listed in the order that they were added.
- Dragging or stepping a rewrite's day passes over one on which the shop has another. Typing that day,
  or adding a rewrite on it, is refused with a notice.
- Closing a shop drops its rewrites, and any rule that watched it turns to the cheapest rival.
- Closing a shop, removing a rewrite or choosing an example offers Undo, for the latest one only. A
  double click or tap takes away just one shop or rewrite. If any of these, or Undo, replaces a market
  that you made, it's kept as a draft beside the examples until the page is reloaded.
- Only this chapter's market survives a reload, by way of the address. Links, reloads, drafts and Undo
  all carry the whole market, with its rewrites and its rounding.

### A link's form

A link has `?market=`, the shops in order with `_` between them, and then each rewrite after a `~`.

    a shop      RIVAL.PERCENTAGE.OPENING.FLOOR.CEILING.AT_FLOOR.DAYS[.90]
    a rewrite   SHOP.DAY.RIVAL.PERCENTAGE.FLOOR.CEILING.AT_FLOOR.DAYS[.90]

Shops count from 0, and a rival is a shop, `low` or `high`. A percentage is in tenths, and prices are
in kuruş. AT_FLOOR is 0 to stay and 1 to jump, and DAYS has a 0 or a 1 for each day from Monday. Only
a rule that ends its prices in 90 kuruş has the `.90`. Here is the first example, but with Ayla's prices
ending in 90, and Burak only 2% above from day 60:

    ?market=1.-20.10000.1.999999999.0.1111111.90_0.150.10000.1.999999999.0.1111111~1.60.0.20.1.999999999.0.1111111

A link with an impossible shop or rewrite, or with anything but `.90` after a rule's days, is damaged.
The page says so, and opens its usual market, the bazaar.

## What is proved, and what is only tested

The proofs hold for every market that the page can hold, and on every day, including those after a
repeat. They cover the numbers behind the page, and not what it draws.

- **Shops and prices.** It's proved that both kinds of rounding go to the nearest price, that floors and
  ceilings hold, that nobody skips a turn or takes an extra one, and that each change is what the rule
  gives and is recorded truly. It's only tested which days are a shop's update days, given its weekdays,
  and that an opening price goes to the nearer limit. Generated markets are compared with a plain model,
  change by change.
- **Rewrites.** It's proved that a shop goes by its latest rewrite, that a rewrite never changes the
  past, that a new one is a full copy of the rule in force, and that one is refused just when the market
  has four or the day is taken. Moving or removing one, and what closing a shop does to them, are only
  tested.
- **Cycles and stops.** It's proved that a cycle is real and lasts forever, that no repeat in the three
  years is overlooked, that a stop is final and its reason true, and that the false alarm is real and is
  the first. The first day at a million lira is only tested.
- **Loops.** It's proved that a trail is unbroken, that each listed loop is real and has the right
  product, that none is missed and no shop is in two, and that a cycle's loop goes round within it and
  is named if there is one. So is that the shops of a loop which isn't called earlier each last named the
  next. It's only tested that a loop is called earlier only once a shop has left it, along with the
  order of the loops and what's said of a robot that you switch off.
- **The headline.** It's proved that a spiral or a race has a loop that drove prices that way, and that
  the whole story outweighs the last lap. A drift is proved to be named only where no loop drove prices,
  and where some price went that way by at least ten kuruş, and a lap is proved to be put down to rounding
  just as rule 4 says. The jump that's named is proved to be real, to be the first, and in a cycle to come
  each time round, and one is named if there is one. These are only tested:
  - The headline is given every loop since the last rewrite, or since the opening, to judge.
  - After a rewrite, it's that of a market which opened the night before.
  - Two shops with no limits that round to the kuruş go the way that their percentages multiply, unless
    the product is within a thousandth of 1. Two rings that run far apart are both in the headline.
  - Ten laps running are found, and so is the first of two drifts. That's compared with a plain reading
    of the ledger in 1,000 markets. A ring whose prices have all gone far is headed that way.
  - In 6,000 generated markets, no standstill hides a price that more than doubled or halved through
    over 15 values. That isn't true of every market, since a drift needs ten laps running.
- **The page.** It's proved that the days shown run a week past the last rewrite, and that a bare
  percentage keeps its side unless it's zero. The rest is only tested. That includes the words, ledger
  rows, arrows and charts, rounding a product for print, giving each figure the right market and day,
  reading typed numbers and links, the address, drafts, Undo and double clicks. Touch is tested with
  Chromium's emulation, and the day slider is tested to be at least half as wide as its figure, in
  windows from 320 to 1,280 px.

Two checksums, of 1,000 markets each, guard against changing any answer by accident. checksums.tests
says what to do when one fails.

Two things are checked as the page runs, wherever the compiler can't prove them. A control must leave
a valid market, with each floor at or under its ceiling, a rival for everyone and only possible
rewrites. A figure may only ask about a shop and a day that the history has.

## The code

It's all in site/src, with each file's tests and styles beside it.

| Part | Files |
|-|-|
| What a market is made of | money, week, shop, rule, seller, rewrite |
| Playing a day, and playing until a repeat | market, history |
| Adding and removing rewrites and shops | edits |
| Trails and loops, and which way they go | blame, direction |
| The headline's rules, in order | verdict |
| What the headline and its words look for | drivers, drift, brake, jump |
| Words, typed numbers and links | caption, wording, amounts, link |
| The charts' days and geometry | days_shown, axis, steps |
| A chapter's state and controls | experiment, controls, scrubber, press, sharing |
| The figures | plate, plot, staircase, timeline, loop_map, ledger |
| The essay, and the markets that it tells of | app, masthead, chapters/, prose, scenes |
| The tests' shared markets, page steps and checksums | samples.tests, reader.tests, checksums.tests |

Spec functions such as `goes` and `drives`, and the tests' plain models, are there to check the code.
Don't merge them with it, however alike they look.

The page uses Stet's look, icons, tabs, dialog, toasts and data table. It leaves out the range slider,
because a floor and a ceiling are meant to be dragged in their sentence, and can be nine powers of
ten apart. The few prices under a chart are its legend, so they're a list and not a data table.
