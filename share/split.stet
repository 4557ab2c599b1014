// How points become a suggested ownership split.
import ./contribution { Points }

pub type Percent = Decimal(2)

// Whether this is `part` over `whole`, to the nearest hundredth of a percent, with a half going up.
pub spec fn is_share(share: Percent, part: Int, whole: Int) -> Bool {
  0 <= share <= 100
    and if whole == 0 {
      share == 0
    } else {
      -whole < 2 * (share.units * whole - 10_000 * part) <= whole
    }
}

// Each share is rounded by itself. The shares may then miss 100% by a hair, but equal points always
// show as equal shares, which founders care about more.
pub fn share_of(points: Points, total: Points) -> Percent {
  require 0 <= points <= total
  claim is_share(result, points.units, total.units)

  if total == 0 { return 0 }
  (part, whole) = (i128(points.units), i128(total.units))
  Percent.units(Int((20_000 * part + whole) / (2 * whole)))
}

// The shares of founders who have these points, in the same order.
pub fn shares(points: [Points]) -> List<Percent> {
  require points.all(own => own >= 0)
  claim result.size == points.size
  claim every i, own in points {
    is_share(result[i], own.units, points.sum(each => each.units))
  }

  // Equal points show as equal shares, and more points never show as less.
  claim every i in 0..points.size {
    every j in 0..points.size { points[i] > points[j] or result[i] <= result[j] }
  }

  total = points.sum()
  points.map(own => share_of(own, total))
}

pub proof fn more_points_never_own_less(fewer: Points, more: Points, total: Points) {
  require 0 <= fewer <= more <= total
  claim share_of(fewer, total) <= share_of(more, total)
}

// Being paid back never gets a founder more of the company, and never costs another founder any.
pub proof fn repayment_only_costs_its_founder(
  own: Points,
  other: Points,
  total: Points,
  removed: Points,
) {
  require 0 <= removed <= own and 0 <= other and own + other <= total
  claim share_of(own - removed, total - removed) <= share_of(own, total)
  claim share_of(other, total - removed) >= share_of(other, total)
}
