import ./hours { Hours }

pub type Dollars = Decimal(2)

// Whether `pay` is the hours times the rate in cents, to the nearest cent. Half a cent rounds up.
// It asks nothing of a rate below zero, which no occupation has.
pub spec fn is_pay_for(pay: Dollars, hours: Hours, hourly_cents: Int) -> Bool {
  exact = hours.units * hourly_cents  // This is in hundredths of a cent.
  if exact >= 0 { exact - 50 < 100 * pay.units <= exact + 50 }
}

pub fn pay_for(hours: Hours, hourly: Dollars) -> Dollars {
  claim is_pay_for(result, hours, hourly.units)

  hourly.mul(hours, :half_up) else panic("a week's pay is too large to count")
}

// Writes "$1,250" for a whole number of dollars, and otherwise "$16.50".
pub fn price(amount: Dollars) -> Text {
  spec dollars = "$".bytes + decimal_with_commas(amount.units / 100)
  spec dimes = amount.units / 10 % 10
  spec pennies = amount.units % 10
  claim if amount >= 0 {
    result.bytes == if dimes + pennies == 0 { dollars } else { dollars + ".{dimes}{pennies}".bytes }
  }

  (whole, cents) = (amount.units / 100, amount.units % 100)
  if cents == 0 { "${whole.with_commas()}" } else { "${whole.with_commas()}.{cents.zero_pad(2)}" }
}

expect [price(0), price(16.5), price(7.05), price(1250)] == ["$0", "$16.50", "$7.05", "$1,250"]
