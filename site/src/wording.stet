// The shops' names, and the phrases that several parts of the page share.
import ./amounts { lira_text, markup_text }
import ./blame { gain }
import ./market { Change }
import ./money { Markup }
import ./rule { Watch }
import ./shop { Shop }
import ./week { weekday_of }

const names: List<Text> = ["Ayla", "Burak", "Cem", "Defne", "Emre", "Feride"]

pub fn name_of(shop: Shop) -> Text { names[shop] }

pub fn day_text(day: Size) -> Text { "Day {day}, {weekday_of(day).label}" }

// Why a price changed. Whatever had the last word, it names the rival.
pub fn cause_text(change: Change) -> Text {
  rival = "{name_of(change.rival)}’s {lira_text(change.rival_price)}"
  step: Text = if change.markup == 0 { "matched" } else { "went {markup_text(change.markup)}" }
  match change.reason {
    :followed => "{step} {rival}"
    :rounded => "{step} {rival}, then rounded"
    :held_at_floor => "hit the floor chasing {rival}"
    :held_at_ceiling => "hit the ceiling chasing {rival}"
    :gave_up => "gave up chasing {rival}"
  }
}

// What a markup multiplies by, as in "0.98".
pub fn factor_text(markup: Markup) -> Text { "{F64(1000 + markup) / 1000.0}" }

// What a loop multiplies by, as in "= 1.127". It's "≈" if more than six decimals would be needed.
pub fn product_text(markups: [Markup]) -> Text {
  (above, below) = gain(markups)
  millionths = Int((above * 1_000_000 + below / 2) / below)
  sign = if above * 1_000_000 % below == 0 { "=" } else { "≈" }
  "{sign} {F64(millionths) / 1_000_000.0}"
}

pub fn watch_text(watch: Watch) -> Text {
  match watch {
    :shop(rival) => name_of(rival)
    :cheapest => "the cheapest rival"
    :dearest => "the dearest rival"
  }
}
