// How points become a suggested ownership split.
import ./contribution { Points }

pub type Percent = Decimal(2)

// How many colors the page has for founders.
pub const color_count = 8

// Whether this is `part` over `whole`, to the nearest hundredth of a percent, with a half going up.
pub spec fn is_share(share: Percent, part: Int, whole: Int) -> Bool {
  0 <= share <= 100
    and if whole == 0 {
      share == 0
    } else {
      -whole < 2 * (share.units * whole - 10_000 * part) <= whole
    }
}

// Each share is rounded by itself. The shares may then miss 100% by a hair, but equal points always
// show as equal shares, which founders care about more.
pub fn share_of(points: Points, total: Points) -> Percent {
  require 0 <= points <= total
  claim is_share(result, points.units, total.units)

  if total == 0 { return 0 }
  (part, whole) = (i128(points.units), i128(total.units))
  Percent.units(Int((20_000 * part + whole) / (2 * whole)))
}

// The shares of founders who have these points, in the same order.
pub fn shares(points: [Points]) -> List<Percent> {
  require points.all(own => own >= 0)
  claim result.size == points.size
  claim every i, own in points {
    is_share(result[i], own.units, points.sum(each => each.units))
  }

  // Equal points show as equal shares, and more points never show as less.
  claim every i in 0..points.size {
    every j in 0..points.size { points[i] > points[j] or result[i] <= result[j] }
  }

  total = points.sum()
  points.map(own => share_of(own, total))
}

// The shares if one founder's points changed by this much.
pub fn shares_after(points: [Points], founder: Size, by: Points) -> List<Percent> {
  require points.all(own => own >= 0), founder < points.size, points[founder] + by >= 0
  spec total = points.sum(each => each.units) + by.units
  claim result.size == points.size
  claim every i, own in points {
    is_share(result[i], own.units + if i == founder { by.units } else { 0 }, total)
  }

  var changed: List<Points> = copy points
  changed[founder] += by
  shares(changed)
}

pub proof fn more_points_never_own_less(fewer: Points, more: Points, total: Points) {
  require 0 <= fewer <= more <= total
  claim share_of(fewer, total) <= share_of(more, total)
}

// Being paid back never gets a founder more of the company, and never costs another founder any.
pub proof fn repayment_only_costs_its_founder(
  points: [Points],
  founder: Size,
  removed: Points,
  other: Size,
) {
  require points.all(own => own >= 0), founder < points.size, other < points.size
  require 0 <= removed <= points[founder]
  claim shares_after(points, founder, -removed)[founder] <= shares(points)[founder]
  claim if other != founder {
    shares_after(points, founder, -removed)[other] >= shares(points)[other]
  }
}
