// What a founder has put in, and the points that it's worth.
import json { Json }
import time { Date }
import ./rates { Hundredths, Kind, Rate }

// Hours, or money in the company's currency.
pub type Amount = Hundredths where 0 < it <= 1_000_000, "Enter an amount from 0.01 to 1,000,000."

// An amount and a rate have two decimals each, so with four, points are never rounded.
pub type Points = Decimal(4)

pub type Description = Text
  where not it.is_blank() and it.char_count() <= 120, "Say what it was, in up to 120 characters."

pub type Note = Text where it.char_count() <= 2_000, "Keep this to 2,000 characters."

pub type Remark = Text
  where not it.is_blank() and it.char_count() <= 2_000,
    "Write something, in up to 2,000 characters."

// `until` is the last day of one that took several, such as a week's work or a loan.
pub data Contribution {
  kind: Kind = :hours,
  description: Description,
  amount: Amount,
  day: Date,
  until: Date? = none,
  notes: Note = "",
}

pub Contribution is Json

pub fn Contribution.last_day(self) -> Date {
  claim result == max(@day, @until else @day)

  if @until is some(last) and last > @day { last } else { @day }
}

// Paying back part of a contribution. The amount is in the contribution's own unit, so for work,
// it's the hours that have now been paid for.
pub data Payment { amount: Amount, day: Date, note: Note = "" }

pub Payment is Json

pub fn points_for(amount: Hundredths, rate: Rate) -> Points {
  require 0 <= amount <= 1_000_000
  claim result.units == amount.units * rate.units

  Points.units(amount.units * rate.units)
}
