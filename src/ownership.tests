import test_tabs { css }
import time { Date }
import server/scenarios { becomes_true }
import ../share/contribution { Contribution, Payment }
import ../share/rates { Rate, date }
import ./entries
import ./entry { Entry, Repayment, Vouch }
import ./main { play }
import ./people
import ./vouching
import ./testing/companies { Team, after_bos_purchases, lead_with_rates, small_company }
import ./testing/helpers {
  confirm_payment, id_of, invited, put_in, record_payment, seen, signed_in, vouched,
}

test "the split counts vouched entries, and follows a new vouch" with scenarios, test_tabs {
  play(() => {
    team = small_company()
    tab = team.bo.open_tab("/")
    expect tab.texts(css(".summary")) == ["From 5,000 points that founders have vouched for"]
    expect tab.texts(css(".standings h3")) == ["Lead founder", "Bo"]
    expect tab.texts(css(".standings .share")) == ["60.00%", "40.00%"]
    expect tab.texts(css(".standings .total")) == ["3,000 points", "2,000 points"]
    expect tab.texts(css(".standings dd"))
      == ["1,000", "0", "2,000", "0", "53.57%", "500", "1,500", "0", "600", "46.43%"]
    expect tab.attribute(css(".split-bar .founder-2"), "style")?.contains("40") == true

    team.ada.send(Server.vouching.vouch(seen(team.ada, team.unvouched)))
    expect becomes_true(15s, () => tab.texts(css(".standings .share")) == ["53.57%", "46.43%"])
    expect tab.count(css(".if-vouched")) == 0
  })
}

test "what's unvouched leaves out questioned entries, and says so" with scenarios, test_tabs {
  set_time_limit(3m)
  play(() => {
    Team { ada, cy, olga, .. } = after_bos_purchases().team
    bogus = cy.send(Server.entries.log(put_in(:spending, 1_000_000, "2026-05-04")))
    scope = cy.send(Server.entries.log(put_in(:equipment, 1_000, "2027-02-24", "Scope")))
    ada.send(Server.people.set_disabled(id_of(ada, "Cy"), true))
    tabs = [ada.open_tab("/"), olga.open_tab("/")]
    note = "“Unvouched” and “If all vouched” leave out entries that have an open question."
    for (doubted, figures) in [
      (none, "0 0.15% 0 0.20% 4,001,000 99.65%"),
      (some(bogus), "0 40.00% 0 53.33% 1,000 6.67%"),
      (some(scope), ""),
    ] {
      if doubted is some(id) { ada.send(Server.vouching.question(seen(ada, id), "Really?")) }
      for tab in tabs {
        tab.reload()
        expect tab.texts(css(".if-vouched dd")).join(" ") == figures
        expect tab.texts(css(".standings .share")) == ["42.86%", "57.14%", "0.00%"]
        if doubted is not none { expect tab.is_visible(note) == (figures != "") }
      }
    }

    expect ada.send(Server.entries.delete(seen(ada, bogus))) fails e and e.kind is :forbidden
  })
}

test "with nothing vouched for, nobody owns anything" with scenarios, test_tabs {
  play(() => {
    ada = lead_with_rates()
    _ = ada.send(Server.entries.log(put_in(:hours, 10, "2027-02-01")))
    expect ada.open_tab("/").texts(css(".standings .share")) == ["0.00%"]
  })
}

test "an observer sees the same split, with no way to log" with scenarios, test_tabs {
  play(() => {
    (team, (olga, _)) = (small_company(), invited("Olga", :observer))
    tab = olga.open_tab("/")
    expect tab.texts(css(".standings .share")) == ["60.00%", "40.00%"]
    expect team.bo.open_tab("/").is_visible("Log a contribution")
      and not tab.is_visible("Log a contribution")
  })
}

test "two founders have different colors, however many advisers joined between them"
    with scenarios, test_tabs {
  play(() => {
    ada = lead_with_rates()
    for n in 1..=7 {
      ada.send(Server.people.invite("Adviser {n}", "adviser{n}@example.com", :observer))
    }

    (bo, _) = invited("Bo")
    _ = vouched(ada, bo, put_in(:hours, 8, "2027-01-01"))
    _ = vouched(bo, ada, put_in(:hours, 8, "2027-02-01"))
    tab = ada.open_tab("/")
    expect tab.count(css("polygon")) == 2 and tab.count(css("polygon.founder-1")) == 1
  })
}

test "a new company's lead is shown what's left to set up" with scenarios, test_tabs {
  play(() => {
    tab = signed_in("ada").open_tab("/")
    expect tab.is_visible("Set the rates") and tab.count(css(".steps .badge")) == 0
    _ = (lead_with_rates(), invited("Bo"))
    tab.reload()
    expect tab.count(css(".steps .badge")) == 2
  })
}

// ## The chart

// Bo is repaid for half of the diodes on February 1, so the points go like this:
//
//     Oct 1   1,000       0
//     Dec 1   3,000     500
//     Jan 10  3,000   2,000
//     Feb 1   3,000   1,250
fn open_chart() -> test_tabs.BrowserTab {
  team = small_company()
  record_payment(team.ada, team.diodes, 250, "2027-02-01")
  confirm_payment(team.bo, team.diodes)
  team.ada.open_tab("/")
}

test "the chart reads off the split on any day" with scenarios, test_tabs {
  play(() => {
    tab = open_chart()
    expect tab.texts(css(".reading b")) == ["Mar 1, 2027", "70.59%", "29.41%"]
    tab.type("Day to read", "60")
    expect tab.texts(css(".reading b")) == ["Nov 30, 2026", "100.00%", "0.00%"]
    tab.type("Day to read", "61")
    expect tab.texts(css(".reading b")) == ["Dec 1, 2026", "85.71%", "14.29%"]
    tab.type("Day to read", "122")
    tab.click("Points")
    expect tab.texts(css(".reading b")) == ["Jan 31, 2027", "3,000", "2,000"]
    expect tab.texts(css(".period-labels span")) == ["Garage", "Prototype"]
    expect tab.texts(css(".date-labels span"))
      == ["Oct ’26", "Nov ’26", "Dec ’26", "Jan ’27", "Feb ’27"]
  })
}

test "pointing at the chart reads off the day that's under the pointer" with scenarios, test_tabs {
  play(() => {
    tab = open_chart()
    plot = tab.bounding_box(css(".plot"))
    tab.point_at(css(".plot"), plot.width * 101.5 / 152.0, 5.0)
    expect tab.texts(css(".reading b")) == ["Jan 10, 2027", "60.00%", "40.00%"]

    // Prototype begins after 92 of the chart's 152 days.
    expect (tab.bounding_box(css(".boundary")).x - plot.x - plot.width * 92.0 / 152.0).abs() < 1.0
  })
}

test "a run of days counts from its last" with scenarios {
  play(() => {
    (ada, (bo, _)) = (lead_with_rates(), invited("Bo"))
    _ = vouched(bo, ada, Contribution {
      ..put_in(:hours, 40, "2027-02-01"),
      until: date("2027-02-05"),
    })

    expect ada.send(Server.ownership.timeline()).snapshots
      == [Snapshot { day: date("2027-02-05"), points: [2_400] }]
  })
}

// The chart is 152 days wide, and the steps come after 61, 101 and 123 of them.
test "the chart's bands step where the points change" with scenarios, test_tabs {
  play(() => {
    tab = open_chart()
    expect (tab.attribute(css("polygon.founder-1"), "points") else "").starts_with(
      "0.00,0.00 40.13,0.00 40.13,14.29 66.45,14.29 66.45,40.00 80.92,40.00 80.92,29.41 100.00,29.41 100.00,100.00"
    )

    tab.click("Points")
    expect tab.texts(css(".value-labels span")) == ["5K", "2.5K", "0"]
    expect tab.attribute(css("polygon.founder-2"), "points")
      == "0.00,80.00 40.13,80.00 40.13,30.00 66.45,30.00 66.45,0.00 80.92,0.00 80.92,15.00 100.00,15.00 "
        + "100.00,40.00 80.92,40.00 80.92,40.00 66.45,40.00 66.45,40.00 40.13,40.00 40.13,80.00 0.00,80.00"
  })
}

type Offset = Int where 0 <= it <= 6

// An entry, with days as offsets, and an amount in quarters of which some are repaid later.
data Drawn {
  is_bos: Bool,
  day: Offset,
  quarter: u8,
  rate: Rate,
  is_vouched: Bool,
  repaid_after: [Offset?; 4],
}

fn day_at(offset: Int) -> Date { date("2027-01-01").plus_days(offset) else never }

fn Drawn.entry(self) -> Entry {
  quarter = Int(@quarter) + 1
  repayments = @repaid_after.filter_map(after => Repayment {
    payment: Payment { amount: rates.Hundredths.units(quarter), day: day_at(@day + try after) },
    recorded_by: "ada",
    confirmed_by: "bo",
  })

  Entry {
    founder_id: if @is_bos { "bo" } else { "ada" },
    contribution: Contribution {
      description: "Optics",
      amount: rates.Hundredths.units(4 * quarter),
      day: day_at(@day),
    },
    rate: @rate,
    vouch: if @is_vouched { Vouch { by: "cy", at: Moment.epoch() } } else { none },
    repayments: if @is_vouched { repayments } else { [] },
  }
}

// The plain model: a vouched entry has a quarter of its points for each quarter that's unpaid.
fn Drawn.units_on(self, day: Int) -> Int {
  if not @is_vouched or day < @day { return 0 }
  unpaid = @repaid_after.count(after => after is none or @day + (after else 0) > day)
  unpaid * (Int(@quarter) + 1) * @rate.units
}

test "on every day, the timeline has what a plain count gives" (drawn: List<Drawn>) {
  snapshots = snapshots_of(drawn.map(it => it.entry().tally()), ["ada", "bo"])
  for day in 0..=12 {
    points = snapshots.last_where(snapshot => snapshot.day <= day_at(day))?.points else [0, 0]
    expect points.map(it => it.units) == [false, true].map(
      is_bos => drawn.filter(it => it.is_bos == is_bos).sum(it => it.units_on(day))
    )
  }
}
