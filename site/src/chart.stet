// The split over time, as a band for each founder. Pointing at a day, or moving the slider, reads
// off the split on that day.
import locale
import time { Date }
import ../../share/rates { Period }
import ../../share/split
import ../../src/ownership { Standing }
import ../../src/snapshots { Snapshot }
import ./plot { Measure, Span }
import ./split_views { shade, Swatch }
import ./wording

// There's at least one snapshot, and each has its points in the order of `founders`.
pub view Chart(
  founders: List<Standing>,
  snapshots: List<Snapshot>,
  schedule: List<Period>,
  today: Date,
) {
  var measure = Measure.share
  var pointed: Date? = none
  live span = Span { first: snapshots[0].day, last: max(today, snapshots[snapshots.size - 1].day) }
  live day = max(@span.first, @pointed else @span.last)

  <div class="card stack">
    <div class="row">
      <h2>"Over time"</h2>
      <div class="segmented end" role="group" aria-label="What the chart shows">
        <button aria-pressed={@measure is :share} on.click={@measure = :share}>"Share"</button>
        <button aria-pressed={@measure is :points} on.click={@measure = :points}>"Points"</button>
      </div>
    </div>
    <div class="chart">
      <PeriodLabels schedule={schedule} span={@span}/>
      <ValueLabels measure={@measure} top={plot.ceiling(snapshots)}/>
      <div
        class="plot"
        on.pointermove={
          @pointed = @span.day(
            (event.x / event.width * F64(@span.day_count())).floor()
              .to_int_clamped(0, @span.day_count())
          )
        }
        on.pointerleave={if not event.touch { @pointed = none }}
      >
        <Bands founders={founders} snapshots={snapshots} span={@span} measure={@measure}/>
        for period in schedule if @span.first < period.starts <= @span.last key period.starts {
          <span class="boundary" style.left="{@span.x(period.starts)}%"></span>
        }
        if @pointed is not none { <span class="cursor" style.left="{@span.x(@day)}%"></span> }
        <input
          class="sr-only"
          type="range"
          aria-label="Day to read"
          aria-valuetext={locale.date(@day)}
          min="0"
          max={@span.day_count() - 1}
          value={time.days_between(@span.first, @day)}
          on.input={@pointed = @span.day(value)}
        />
      </div>
      <DateLabels span={@span}/>
    </div>
    if snapshots.last_where(snapshot => snapshot.day <= @day) is some(snapshot) {
      <Reading founders={founders} day={@day} snapshot={snapshot} measure={@measure}/>
    }
  </div>
}

view Bands(founders: List<Standing>, snapshots: List<Snapshot>, span: Span, measure: Measure) {
  <svg
    viewBox="0 0 100 100"
    preserveAspectRatio="none"
    role="img"
    aria-label="Each founder's part over time"
  >
    for i, founder in founders {
      corners =
        plot.band(snapshots, i, span, measure).map(((x, y)) => "{x.to_fixed(2)},{y.to_fixed(2)}")
      <polygon class="founder-{shade(founder)}" points={corners.join(" ")}/>
    }
    <line x1="0" x2="100" y1="50" y2="50"/>
  </svg>
}

view PeriodLabels(schedule: List<Period>, span: Span) {
  <div class="period-labels">
    for period in schedule if period.starts <= span.last key period.starts {
      left = span.x(max(period.starts, span.first))
      right = rates.period_after(schedule, period.starts)
          .map(next => min(100.0, span.x(next.starts)))
        else 100.0
      if right > left {
        <span style.left="{left}%" style.width="{right - left}%">{period.name}</span>
      }
    }
  </div>
}

view ValueLabels(measure: Measure, top: Int) {
  <div class="value-labels">
    if measure is :share {
      <span>"100%"</span><span>"50%"</span><span>"0%"</span>
    } else {
      <span>{locale.compact(top)}</span>
      <span>{locale.compact(F64(top) / 2.0)}</span>
      <span>"0"</span>
    }
  </div>
}

view DateLabels(span: Span) {
  <div class="date-labels">
    // A label that's near the right edge would stick out past it.
    for day in span.ticks() if span.x(day) < 94.0 key day {
      <span style.left="{span.x(day)}%">
        if span.day_count() <= plot.most_days_by_day {
          {locale.date(day, :month_and_day)}
        } else {
          "{locale.date(day, :short_month)} ’{(day.year % 100).zero_pad(2)}"
        }
      </span>
    }
  </div>
}

view Reading(founders: List<Standing>, day: Date, snapshot: Snapshot, measure: Measure) {
  live shares = split.shares(snapshot.points)

  <ul class="reading">
    <li><b>{locale.date(day)}</b></li>
    for i, founder in founders {
      figure = if measure is :share {
        wording.percent(@shares[i])
      } else {
        wording.points(snapshot.points[i])
      }
      <li><Swatch founder={founder}/>"{founder.name} "<b>{figure}</b></li>
    }
  </ul>
}
