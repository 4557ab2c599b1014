// What a repayment would do, before it's recorded. src/entry.stet proves that confirming one then
// does just that.
import ./contribution { Amount, Points }
import ./rates { Hundredths, Rate }
import ./split { Percent }

// `fraction` is how much of the entry `amount` is, and `removed` is the points that would go.
pub data Preview { amount: Amount, fraction: Percent, removed: Points }

// Returns none unless `typed` is an amount that could still be repaid.
pub fn of(typed: Hundredths, put_in: Amount, left: Hundredths, rate: Rate) -> Preview? {
  require left <= put_in
  claim (result is not none) == (0 < typed <= left)
  claim if result is some(shown) {
    shown.amount == typed
      and split.is_share(shown.fraction, typed.units, put_in.units)
      and shown.removed.units == typed.units * rate.units
  }

  if typed > left { return none }
  amount = try Amount.of(typed)
  Preview {
    amount,
    fraction: split.share_of(Points.units(amount.units), Points.units(put_in.units)),
    removed: contribution.points_for(amount, rate),
  }
}
