// Money is counted in whole cents, so it's never rounded. The value of a large order doesn't fit in
// an Int or a Decimal, so values are i128s.

pub const max_price = 10_000_000 * 100
pub const max_sum = 1_000_000_000_000 * 100

pub type Price = Int where 1 <= it <= max_price

pub fn text(cents: i128) -> Text {
  require cents >= 0

  "{cents / 100}.{Int(cents % 100).zero_pad(2)}"
}

expect text(0) == "0.00" and text(5) == "0.05" and text(12_950) == "129.50"
