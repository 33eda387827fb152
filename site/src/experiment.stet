// The state of one chapter: a market that the reader can change, and the day that they're looking
// at.
import ./days_shown { last_day_to_show }
import ./edits { without_rewrites }
import ./history { History }
import ./market { Market }
import ./money { Price }
import ./rule { Rule }
import ./shop { Shop }

pub table Chart | label: Str {
  staircase     | "Staircase"
  timeline      | "Day by day"
  loop_map      | "The loop"
}

// Where the reader is in the story, so that they can be put back there.
pub data Bookmark { day: Size, is_playing: Bool }

// It opens on the day `first_look`, with the first of the charts that are offered.
pub helper experiment(chapter: Literal, start: Market, first_look: Size, offered: List<Chart>) {
  pub var market = start
  pub var chart = offered[0]
  pub var is_comparing = true

  // This is kept as it was chosen, so that it comes back when a drag makes the story longer again.
  var chosen_day = first_look

  pub live plate_id: HtmlName = "{chapter}-plate"
  pub live charts = offered
  pub live history = History(@market)

  // What would have happened without the rewrites, if there are any. Editing one doesn't replay it.
  live unrewritten_market: Market? = if @market.rewrites.is_empty() {
    none
  } else {
    without_rewrites(@market)
  }

  pub live unrewritten: History? = @unrewritten_market.map(it => History(it))

  pub live last_day = last_day_to_show(@history)
  pub live day: Size = min(@chosen_day, @last_day)
  pub live is_playing = play_between.running

  pub fn set_opening(shop: Shop, price: Price) { @market.sellers[shop].opening = price }

  pub fn revise(shop: Shop, take rule: Rule) { @market.sellers[shop].rule = rule }

  pub fn revise_rewrite(index: Size, take rule: Rule) { @market.rewrites[index].rule = rule }

  pub fn set_market(take other: Market) { @market = other }

  pub fn choose_chart(choice: Chart) { @chart = choice }

  pub fn set_comparing(is_on: Bool) { @is_comparing = is_on }

  pub fn go_to(number: Size) {
    pause()
    @chosen_day = number
  }

  pub fn bookmark() -> Bookmark { Bookmark { day: @chosen_day, is_playing: @is_playing } }

  pub fn return_to(mark: Bookmark) {
    @chosen_day = mark.day
    if mark.is_playing { play() }
  }

  pub fn pause() { play_between.stop() }

  pub fn play() {
    play_between(if @day == @last_day { 0 } else { @day }, none)
  }

  // On a phone, the plate isn't beside the buttons that change it.
  pub fn bring_into_view() { Window.scroll_into_view(@plate_id) }

  // Starts afresh with another market, and lets its first days unfold.
  pub fn show(take other: Market) {
    @market = other
    bring_into_view()
    play_between(0, first_look)
  }

  // It begins slowly enough to follow each step, and gathers speed.
  action play_between(from: Size, until: Size?) {
    restart if running

    @chosen_day = from
    while @day < min(until else @last_day, @last_day) {
      await sleep(if @day < 14 { 250ms } else { 90ms })
      @chosen_day = @day + 1 + @day / 60
    }
  }
}
