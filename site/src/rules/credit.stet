// The course credit that a session earns.

pub type Credits = Decimal(2)
pub type Offer = Credits where 0 <= it <= 100

pub const offer_allowed = "Enter a number of credits from 0 to 100. It may have two decimal places."

// Pools pay for each block of time that's begun.
pub table Rate   | credits: Credits | minutes: Int | label: Str {
  quarter_per_15 | 0.25             | 15           | "0.25 credits per 15 minutes"
  half_per_30    | 0.5              | 30           | "0.5 credits per 30 minutes"
  one_per_30     | 1                | 30           | "1 credit per 30 minutes"
  one_per_60     | 1                | 60           | "1 credit per hour"
}

pub fn owed(rate: Rate, minutes: Int) -> Credits {
  require minutes >= 0

  // Every minute is paid for, in whole blocks, and no block is paid for that isn't begun.
  claim result.units * rate.minutes >= minutes * rate.credits.units
  claim result.units % rate.credits.units == 0
  claim (result.units - rate.credits.units) * rate.minutes < minutes * rate.credits.units

  rate.credits * minutes.ceil_div(rate.minutes)
}
