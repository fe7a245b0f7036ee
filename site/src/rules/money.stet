import ./hours { Hours }

pub type Dollars = Decimal(2)

// Rounds to the nearest cent.
pub fn pay_for(hours: Hours, hourly: Dollars) -> Dollars {
  hourly.mul(hours, :half_up) else panic("a week's pay is too large to count")
}

// Writes "$1,250" for a whole number of dollars, and otherwise "$16.50".
pub fn price(amount: Dollars) -> Text {
  (whole, cents) = (amount.units / 100, amount.units % 100)
  if cents == 0 { "${whole.with_commas()}" } else { "${whole.with_commas()}.{cents.zero_pad(2)}" }
}

expect [price(0), price(16.5), price(7.05), price(1250)] == ["$0", "$16.50", "$7.05", "$1,250"]
