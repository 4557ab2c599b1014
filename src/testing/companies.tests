// The companies that scenes start from. In each, Ada is the lead and today is 2027-03-01.
// `garage`, `prototype` and `pilot` are in share/rates.tests, whose tests need them too.
import calls { Edit }
import server/scenarios { TestClient, wait }
import ../../share/company { Company }
import ../../share/contribution { Amount, Contribution }
import ../../share/rates { Hundredths, Period, PeriodName, Rate, Rates, date, garage, prototype }
import ../account
import ../entries
import ../payout { Terms }
import ../periods
import ../state { UserName }
import ../vouching
import ./helpers {
  ask_about, confirm_payment, describe_company, id_of, invited, put_in, record_payment,
  record_payout, seen, signed_in, terms_for, vouched,
}

// ## Ada alone, or with Bo

// Adds Garage and Prototype, and returns the lead.
pub fn lead_with_rates() -> TestClient {
  ada = signed_in("ada")
  add_periods(ada, [prototype(), garage()])
  ada
}

// The texts are ids.
pub data Pair { ada: TestClient, bo: TestClient, diodes: Text, unvouched: Text }

// Ada has 1,000 + 2,000 points, and Bo has 1,500 + 500, with 600 more waiting.
pub fn small_company() -> Pair {
  (ada, (bo, _)) = (lead_with_rates(), invited("Bo"))
  diodes = vouched(bo, ada, put_in(:spending, 500, "2027-01-10", "Laser diodes"))
  _ = vouched(ada, bo, put_in(:hours, 10, "2026-10-01", "Laser driver"))
  _ = vouched(ada, bo, put_in(:equipment, 1_000, "2026-12-01", "Oscilloscope"))
  _ = vouched(bo, ada, put_in(:hours, 5, "2026-12-01", "Firmware"))
  unvouched = bo.send(Server.entries.log(put_in(:hours, 10, "2027-02-01", "Test rig")))
  Pair { ada, bo, diodes, unvouched }
}

// ## A team of four

// Bo and Cy are founders, and Olga is an observer.
pub data Team { ada: TestClient, bo: TestClient, cy: TestClient, olga: TestClient, bo_id: Text }

fn team_with(periods: [Period]) -> Team {
  ada = lead_named("Ada")
  add_periods(ada, periods)
  ((bo, bo_id), cy, olga) = (invited("Bo"), invited("Cy").0, invited("Olga", :observer).0)
  Team { ada, bo, cy, olga, bo_id }
}

pub fn first_year() -> Period { period("Garage", "2026-03-01", 100, 4, 2) }

// Its rate for hours was mistyped.
pub fn seed() -> Period { period("Seed", "2027-02-01", 0, 2, 1) }

// `fifty` is the id of the $50 that Bo spent in Seed.
pub data Startup { team: Team, fifty: Text }

// Seed has begun with 0 points an hour, and Bo has 1,100 points.
pub fn mistyped_startup() -> Startup {
  team = team_with([first_year(), seed()])
  _ = vouched(team.bo, team.cy, put_in(:hours, 10, "2026-06-01"))
  fifty = vouched(team.bo, team.cy, put_in(:spending, 50, "2027-02-10", "Lenses"))
  Startup { team, fifty }
}

// The only entry is a week of Ada's, at 100 points an hour.
pub fn after_adas_week(hours: Amount = 50) -> Team {
  team = team_with([first_year(), period("Seed", "2027-01-01", 50, 2, 1)])
  week = Contribution { ..put_in(:hours, hours, "2026-04-06"), until: date("2026-04-10") }
  _ = vouched(team.ada, team.cy, week)
  team
}

// `purchases` has their ids, in order.
pub data Purchases { team: Team, purchases: List<Text> }

// Ada has 6,000 points. Bo has 8,000, from four purchases of $500.
pub fn after_bos_purchases() -> Purchases {
  team = after_adas_week(hours: 60)
  purchases = List.filled_by(4, i => {
    vouched(team.bo, team.cy, put_in(:spending, 500, "2026-05-0{i + 1}", "Purchase {i + 1}"))
  })

  Purchases { team, purchases }
}

// The texts are ids.
pub data Grant { team: Team, boards: Text, diodes: Text, lenses: Text, motor: Text }

// Ada and Bo have 5,000 points each. An hour ago, Cy vouched for everything but Motor.
pub fn before_the_grant() -> Grant {
  team = after_adas_week()
  Team { bo, cy, .. } = team
  boards = vouched(bo, cy, put_in(:spending, 300, "2026-09-10", "Boards"))
  diodes = vouched(bo, cy, put_in(:spending, 500, "2026-05-04", "Diodes"))
  lenses = vouched(bo, cy, put_in(:spending, 100, "2026-09-10", "Lenses"))
  _ = vouched(bo, cy, put_in(:spending, 200, "2027-02-10", "Cables"))
  motor = bo.send(Server.entries.log(put_in(:spending, 70, "2026-04-01", "Motor")))
  _ = vouched(bo, cy, put_in(:hours, 20, "2027-01-15", "Firmware"))
  wait(1h)
  Grant { team, boards, diodes, lenses, motor }
}

// The texts are ids, and `firmware` is in the order of the days.
pub data MonthEnd {
  team: Team,
  firmware: List<Text>,
  diodes: Text,
  boards: Text,
  lenses: Text,
  optics: Text,
  scope: Text,
}

// Boards is questioned, Lenses is vouched for, and Optics may be a copy of it. The other 32 of Bo's
// and Cy's entries are waiting.
pub fn month_end() -> MonthEnd {
  team = after_adas_week()
  Team { bo, cy, .. } = team
  firmware = List.filled_by(30, i => {
    bo.send(Server.entries.log(put_in(:hours, 8, "2027-01-{(i + 1).zero_pad(2)}", "Firmware")))
  })

  diodes = bo.send(Server.entries.log(put_in(:spending, 500, "2026-05-04", "Diodes")))
  boards = bo.send(Server.entries.log(put_in(:spending, 300, "2026-09-10", "Boards")))
  ask_about(cy, boards)
  lenses = vouched(bo, cy, put_in(:spending, 100, "2027-02-10", "Lenses"))
  optics = bo.send(Server.entries.log(put_in(:spending, 100, "2027-02-10", "Optics")))
  scope = cy.send(Server.entries.log(put_in(:equipment, 900, "2027-02-24", "Scope")))
  MonthEnd { team, firmware, diodes, boards, lenses, optics, scope }
}

// ## A year of entries

pub data Halo { ada: TestClient, bo: TestClient, olga: TestClient, diodes: Text, payout: Text }

// This has something on every screen, so it suits taking pictures.
pub fn halo_lidar() -> Halo {
  ada = lead_named("Ada Okafor")
  describe_company(ada, Company { name: "Halo Lidar", currency: :usd, time_zone: "UTC" })
  add_periods(ada, [
    first_year(),
    period("First prototype", "2026-08-01", 75, 3, 1.5),
    period("Field trials", "2027-01-01", 50, 2, 1),
    period("After the seed round", "2027-06-01", 20, 1, 0.5),
  ])

  (bo, cy, di) = (invited("Bo").0, invited("Chiara").0, invited("Devraj").0)

  log_months(ada, bo, "Optical design", from: 0, hours: 120)
  log_months(bo, ada, "Receiver electronics", from: 1, hours: 90)
  log_months(cy, ada, "Point cloud firmware", from: 3, hours: 140)
  log_months(di, bo, "Customer trials", from: 7, hours: 110)
  _ = vouched(ada, cy, put_in(:equipment, 2_400, "2026-04-20", "Optical table and mounts"))
  _ = vouched(di, cy, put_in(:spending, 6_200, "2026-11-03", "MEMS mirror evaluation kits"))
  diodes =
    vouched(bo, ada, put_in(:spending, 8_450, "2026-06-12", "905 nm laser diodes and drivers"))
  record_payment(ada, diodes, 3_000, "2026-12-15")
  confirm_payment(bo, diodes)
  boards =
    vouched(bo, cy, put_in(:spending, 1_180.4, "2026-09-18", "Second run of receiver boards"))
  wait(25h)

  record_payment(ada, boards, 600)
  payout = record_payout(ada, Terms {
    ..terms_for(id_of(ada, "Bo"), 640, "2027-02-26"),
    kind: :hours,
    note: "Back pay, from the grant",
  })

  rig = bo.send(Server.entries.log(put_in(:equipment, 900, "2027-02-24", "My 2 GHz oscilloscope")))
  cy.send(Server.vouching.question(seen(cy, rig), "Is that a week's rent, or a month's?"))
  _ = cy.send(Server.entries.log(put_in(:hours, 11.5, "2027-03-01", "Fog test at the airfield")))
  _ = di.send(
    Server.entries.log(put_in(:spending, 342.18, "2027-02-26", "Retroreflective targets"))
  )
  Halo { ada, bo, olga: invited("Olga", :observer).0, diodes, payout }
}

fn log_months(founder: TestClient, voucher: TestClient, description: Str, from: Int, hours: Int) {
  for month in from..12 {
    day = date("2026-03-01").plus_months(month) else never
    amount = Hundredths.units(100 * (hours + month * 37 % 50))
    _ = vouched(founder, voucher, Contribution {
      description,
      amount,
      day,
      until: day.with_day(31),
    })
  }
}

// ## What the companies share

fn lead_named(name: UserName) -> TestClient {
  ada = signed_in("ada")
  _ = ada.send(Server.account.rename(Edit.of("Lead founder", name)))
  ada
}

fn add_periods(lead: TestClient, periods: [Period]) {
  for added in periods { lead.send(Server.periods.add(added)) }
}

fn period(name: PeriodName, starts: Str, hours: Rate, spending: Rate, equipment: Rate) -> Period {
  Period { name, starts: date(starts), rates: Rates { hours, spending, equipment } }
}
