// The geometry of the ownership chart. It's drawn in a square of 100 by 100, which the page
// stretches, so a coordinate is also a percentage of the chart's width or height.
import time { Date }
import ../../share/contribution { Points }
import ../../src/snapshots { Snapshot }

pub type Measure = share | points

// The chart runs from the start of `first` to the end of `last`.
pub data Span { first: Date, last: Date }

pub fn Span.day_count(self) -> Int { time.days_between(@first, @last) + 1 }

pub fn Span.x(self, day: Date) -> F64 {
  100.0 * F64(time.days_between(@first, day)) / F64(@day_count())
}

// Returns the day that's this many after the first, or the nearest one on the chart.
pub fn Span.day(self, offset: Int) -> Date {
  @first.plus_days(offset.clamp(0, @day_count() - 1)) else @last
}

pub const most_days_by_day = 62

// The dates to label: the first of every month or every few, or in a short chart, a few days.
pub fn Span.ticks(self) -> List<Date> {
  days = @first.through(@last)
  if days.size <= most_days_by_day { return days.chunks(days.size.ceil_div(5)).map(run => run[0]) }

  month_starts = days.filter(day => day.day == 1)
  month_starts.chunks(month_starts.size.ceil_div(6)).map(run => run[0])
}

// The top of the points axis is a round number that halves neatly.
pub fn ceiling(snapshots: [Snapshot]) -> Int {
  most = (snapshots.map(snapshot => snapshot.points.sum()).max() else 0).to_int(:up)
  var unit = 1
  while unit * 10 < most { unit *= 10 }
  ([2, 3, 4, 5, 6, 8].first_where(steps => steps * unit >= most) else 10) * unit
}

// The corners of one founder's band, as an SVG polygon has them. The split only changes on the days
// of snapshots, so the band goes in steps: along its top, and back along its bottom.
pub fn band(
  snapshots: [Snapshot],
  founder: Size,
  span: Span,
  measure: Measure,
) -> List<(F64, F64)> {
  top = F64(ceiling(snapshots))
  var upper = List<(F64, F64)>(), lower = List<(F64, F64)>()
  for i, snapshot in snapshots {
    whole = if measure is :share { as_float(snapshot.points.sum()) } else { top }
    for x in [
      span.x(snapshot.day),
      if i + 1 < snapshots.size { span.x(snapshots[i + 1].day) } else { 100.0 },
    ] {
      upper.push((x, y(snapshot.points[..founder + 1].sum(), whole)))
      lower.push((x, y(snapshot.points[..founder].sum(), whole)))
    }
  }

  upper + lower.reversed()
}

fn y(points: Points, whole: F64) -> F64 {
  if whole == 0.0 { 100.0 } else { 100.0 - 100.0 * as_float(points) / whole }
}

fn as_float(points: Points) -> F64 { F64(points.units) / 10_000.0 }
