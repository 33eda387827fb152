// Prices and percentages. Both are whole numbers, so no price ever passes through a float.
must only panic explicitly

pub const lira = 100
pub const million_lira = 1_000_000 * lira

// The most that fits in the marketplace's price box, which is ₺9,999,999.99.
pub const site_limit = 999_999_999

pub const max_markup = 500

// A price in kuruş.
pub type Price = Int where 1 <= it <= site_limit

// Tenths of a percent to add to a rival's price. An undercut is negative.
pub type Markup = Int where -max_markup <= it <= max_markup

// The result may be past the site's limit, so it isn't a Price yet.
pub fn marked_up(price: Price, markup: Markup) -> Int {
  // It's the nearest kuruş to the exact answer, and a half goes up.
  claim -500 < result * 1000 - price * (1000 + markup) <= 500

  // Rounding never gives a book away, or turns an undercut into a premium or the reverse.
  claim result >= 1
  claim if markup <= 0 { result <= price }
  claim if markup >= 0 { result >= price }

  (price * (1000 + markup) + 500) / 1000
}

expect marked_up(100_00, -20) == 98_00
expect marked_up(112_70, -20) == 110_45
expect marked_up(26, -20) == 25
expect marked_up(25, -20) == 25
expect marked_up(site_limit, max_markup) == 1_499_999_999

// The nearest price that ends in 90 kuruş. It may be past the site's limit too.
pub fn rounded_to_90(kurus: Int) -> Int {
  require 1 <= kurus <= 2 * site_limit
  claim result >= 1 and result % lira == 90

  // No other is nearer, and halfway goes up. Nothing under ₺0.90 is a price that ends so.
  claim every other: Int {
    if other >= 1 and other % lira == 90 {
      (result - kurus).abs() < (other - kurus).abs()
        or ((result - kurus).abs() == (other - kurus).abs() and result >= other)
    }
  }

  max((kurus + 60) / lira * lira - 10, 90)
}

expect rounded_to_90(100_39) == 99_90
expect rounded_to_90(each(100_40, 100_90, 101_39)) == 100_90
expect rounded_to_90(each(1, 39, 40, 1_39)) == 90
expect rounded_to_90(site_limit) == 9_999_999_90
