# The Million Lira Paperback

An interactive essay on how secondhand booksellers' pricing robots spiral upward, race downward or
fall into a cycle. You guess next month's price, take over two shops' percentages and watch the
staircase, add floors, ceilings and update days, hunt for the loop behind five shops' prices, and end
with a market of your own that you can send as a link.

Drag any underlined number, step it with the arrow keys, or click it and type. Escape takes back a
drag. Play or the slider moves through the days, and Ledger lists every change with its cause.

It's written in Stet, whose pages are experimental. It has no server, and has only been tried in
Chromium.

    stet run --watch                  # serves the page
    stet prove --thorough             # proves the claims
    stet test --thorough --scripts    # runs the tests, some of them in Chromium
    stet release                      # writes the site to site/dist

## The rules that it keeps

These are proved for every market that the page can hold.

- **Prices are exact.** A price is a whole number of kuruş, and a percentage of one is rounded to the
  nearest kuruş, with a half going up.
- **Floors and ceilings hold.** On every day that's played, the opening day included, each price is
  within its seller's limits.
- **Every change names its rival.** No price moves without a change that names another shop and what
  that shop was asking at that moment. The new price is the seller's answer to that one, and comes on
  one of the seller's own days.
- **A cycle is real.** One is declared only when every price and the place in the schedule match an
  earlier day's, and something moved in between. From the same place in the schedule, the same
  sellers are due ever after. No earlier repeat is overlooked.
- **A trail of blame is made of real changes,** each by the rival that the one before it named.

These are only tested.

- That every seller who is due gets their turn, and that the days after a repeat, which are copied
  from its first lap, are the ones that the rules would give. Generated markets are compared with a
  plain model.
- Which weekday a day is, and who is blamed when two rivals tie.
- That a trail picks the very change that set the price it's explaining, and finding the loop in it.
- Calling a result a spiral, a race or a standstill, and saying what stopped it.
- Reading typed numbers and links, and everything that's drawn or printed.

## What the brief left open

- There are two to six shops, and a percentage goes from 50% below to 50% above, in tenths.
- The marketplace takes ₺0.01 to ₺9,999,999.99. Those are the limits of a shop with none of its own,
  so even a spiral ends.
- Shops take turns in alphabetical order, and each sees what the earlier ones did that day. When
  rivals tie for cheapest or dearest, the earlier is named.
- A seller who would go under their floor either stays on it or jumps to their ceiling. The jump is
  what makes most cycles.
- Update days are weekdays. The schedule returns every week, or every day if each shop updates daily
  or never. A repeat in which nothing moves isn't called a cycle.
- The search for a repeat stops after three years, and the page then says that it found none.
- The loop that drives a price is found by following each change back to the rival's change before
  it, until a shop comes up twice. If two such loops share a shop, the newer is shown.
- A loop drives prices up if its percentages multiply to more than 1, its latest lap raised a price,
  and some price ends higher than it was on the eve of that lap. Down is the reverse. A market that
  doesn't cycle is named for the last day on which a loop drove it, so a spiral that turns into a race
  is called a race. A standstill is a market that has stopped, and that no loop ever drove.
- Only the last chapter's market survives a reload, by way of the address.

## The code

It's all in site/src, with each file's tests and styles beside it.

| Part | Files |
|-|-|
| The rules and their claims | money, week, seller, market, history, blame, verdict |
| Text and geometry | amounts, wording, link, axis, steps |
| A chapter's state and controls | experiment, controls, scrubber, sharing |
| The figures | plate, plot, staircase, timeline, loop_map, ledger |
| The essay | app, masthead, chapters/, prose, and scenes, which has its markets |

It uses Stet's look, icons, tabs, dialog, toasts and data table. It leaves out the range slider,
because a floor and a ceiling are meant to be dragged in their sentence, and can be nine powers of
ten apart. The few prices under a chart are its legend, so they're a list and not a data table.
