// Puts what became of a market into words, for the top of its figure.
must only panic explicitly

import ./amounts { lira_text }
import ./brake { why_stopped }
import ./history { History }
import ./jump { first_jump }
import ./money { million_lira }
import ./verdict { Verdict, verdict_on }
import ./wording { name_of }

// A headline and the words beneath it. They're made together, so that the verdict is only reached
// once in each step of a drag.
pub data Caption { headline: Text, words: Text }

pub fn caption_of(history: History) -> Caption {
  verdict = verdict_on(history)
  var caption = Caption { headline: headline_of(verdict), words: events_in(history) }
  if not history.market.rewrites.is_empty() {
    caption.headline =
      "From day {history.market.last_rewrite_day()}: {caption.headline.lower_ascii()}"
  }

  if verdict is :drift_up | :drift_down {
    caption.words = "Rounding moved these prices, not the percentages. {caption.words}"
  }

  caption
}

pub fn comparison_with(unrewritten: History) -> Text {
  "Without rewrites: {headline_of(verdict_on(unrewritten)).lower_ascii()}."
}

pub fn headline_of(verdict: Verdict) -> Text {
  match verdict {
    :cycle(repeat) => "A cycle of {repeat.length()} days"
    :spiral(_) => "A spiral upward"
    :race(_) => "A race downward"
    :split(_, _) => "A spiral and a race at once"
    :drift_up => "A drift upward"
    :drift_down => "A drift downward"
    :standstill => "A standstill"
    :undecided => "Too soon to tell"
  }
}

// The sentences that don't depend on the verdict, in the order that they're read.
pub fn events_in(history: History) -> Text {
  var sentences = List<Text>()
  if million_sentence(history) is some(sentence) { sentences.push(sentence) }
  sentences.push(repeat_sentence(history))
  if jump_sentence(history) is some(sentence) { sentences.push(sentence) }
  sentences.join(" ")
}

fn million_sentence(history: History) -> Text? {
  if history.cycle() is not none { return none }

  day = try first_million(history)
  if day > 0 { "It reaches a million lira on day {day}." } else { none }
}

// The first day on which anyone asks a million lira or more.
fn first_million(history: History) -> Size? {
  history.days.find_where(day => day.prices.any(price => price >= million_lira))
}

// What the search for a repeat found: a stop, a cycle or nothing.
fn repeat_sentence(history: History) -> Text {
  if history.has_stopped() { return stop_sentence(history) }

  repeat = history.repeat else return "After three years, nothing has repeated yet."
  "Day {repeat.again} ends with the same prices and schedule as day {repeat.first}, so it all happens again, forever."
}

fn stop_sentence(history: History) -> Text {
  proved require history.has_stopped()

  stop = why_stopped(history) else return "No price ever changes."
  number = history.last_busy_day()
  (name, price) = (name_of(stop.shop()), lira_text(history.day(number).prices[stop.shop()]))
  reason: Text = match stop.brake {
    :never_updates => "{name} never updates"
    :at_site_limit => "the site won’t let {name} ask more than {price}"
    :at_ceiling => "{name} is at a ceiling of {price}"
    :at_floor => "{name} is at a floor of {price}"
    :canceling => "the percentages cancel exactly"
    :rounding => "what’s left of each step is lost in rounding"
  }

  "Nothing moves after day {number}: {reason}."
}

fn jump_sentence(history: History) -> Text? {
  jump = try first_jump(history)
  when: Text = if history.cycle() is none { "On day {jump.day}" } else { "Each lap" }
  "{when}, {name_of(jump.shop)} gives up and jumps to {lira_text(jump.change.to)}."
}
