// The ownership split, as a bar and as a card for each founder.
import ../../share/contribution { Points }
import ../../share/split { Percent }
import ../../src/ownership { Standing }
import ./wording

// style.css gives each of these classes its `--founder` color.
pub fn shade(founder: Standing) -> Int { founder.color % split.color_count + 1 }

pub view Swatch(founder: Standing) { <span class="swatch founder-{shade(founder)}"></span> }

// `shares` is in the order of `founders`. The figures are always written nearby, so screen readers
// skip the bar.
pub view SplitBar(founders: List<Standing>, shares: List<Percent>) {
  <div class="split-bar" aria-hidden="true">
    for i, founder in founders {
      if shares[i] > 0 {
        <span
          class="founder-{shade(founder)}"
          style.width="{shares[i]}%"
          data-tip={founder.name}
        ></span>
      }
    }
  </div>
}

pub view Split(founders: List<Standing>) {
  live shares = split.shares(founders.map(founder => founder.points))
  live shares_if_vouched = split.shares(founders.map(founder => founder.points + founder.waiting))
  live is_any_waiting = founders.any(founder => founder.waiting > 0)

  <SplitBar founders={founders} shares={@shares}/>
  <ul class="standings">
    for i, founder in founders {
      <li class="card">
        <h3><Swatch founder={founder}/>{founder.name}</h3>
        <p class="share">{wording.percent(@shares[i])}</p>
        <p class="muted total">"{wording.points(founder.points)} points"</p>
        <dl>
          <Part label={wording.kind(:hours)} points={founder.from_hours}/>
          <Part label={wording.kind(:spending)} points={founder.from_spending}/>
          <Part label={wording.kind(:equipment)} points={founder.from_equipment}/>
        </dl>
        if @is_any_waiting {
          <dl class="if-vouched">
            <Part label="Unvouched" points={founder.waiting}/>
            <div>
              <dt>"If all vouched"</dt><dd>{wording.percent(@shares_if_vouched[i])}</dd>
            </div>
          </dl>
        }
      </li>
    }
  </ul>
  if @is_any_waiting {
    <p class="muted left-out">
      "“Unvouched” and “If all vouched” leave out entries that have an open question."
    </p>
  }
}

view Part(label: Str, points: Points) {
  <div><dt>{label}</dt><dd>{wording.points(points)}</dd></div>
}

// The split as it is, and as it would be if one founder's points changed by this much.
pub view SplitChange(founders: List<Standing>, founder_id: Str, by: Points) {
  live points = founders.map(founder => founder.points)
  live now = split.shares(@points)

  // The entry and the standings are read separately, so for a moment one may be behind the other.
  live after = if founders.find_where(founder => founder.id == founder_id) is some(position) {
    split.shares_after(@points, position, max(by, -@points[position]))
  } else {
    @now
  }

  <div class="bars">
    <span>"Now"</span>
    <SplitBar founders={founders} shares={@now}/>
    <span>"After"</span>
    <SplitBar founders={founders} shares={@after}/>
  </div>
  <ul class="changes">
    for i, founder in founders {
      change = @after[i] - @now[i]
      <li>
        <span class="who"><Swatch founder={founder}/>{founder.name}</span>
        <span class="shift">
          "{wording.percent(@now[i])} → "<b>{wording.percent(@after[i])}</b>
        </span>
        <span class="change" class.danger={change < 0} class.success={change > 0}>
          {wording.signed(change)}
        </span>
      </li>
    }
  </ul>
}
