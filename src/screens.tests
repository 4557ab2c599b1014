// Every screen, with a year of a real company's entries.
import calls
import test_tabs { css }
import server/scenarios { TestClient, wait }
import ../share/company { Company }
import ../share/contribution { Contribution }
import ../share/rates { Hundredths, Period, Rates, date }
import ./account
import ./entries
import ./main { play }
import ./payout { Terms }
import ./periods
import ./vouching
import ./testing/helpers {
  ask_for_preview, confirm_payment, describe_company, id_of, invited, put_in, record_payment,
  record_payout, seen, signed_in, vouched,
}

pub data Halo { ada: TestClient, bo: TestClient, olga: TestClient, diodes: Text, payout: Text }

pub fn halo_lidar() -> Halo {
  ada = signed_in("ada")
  _ = ada.send(Server.account.rename(calls.Edit.of("Lead founder", "Ada Okafor")))
  describe_company(ada, Company { name: "Halo Lidar", currency: :usd, time_zone: "UTC" })
  add_period(ada, "Garage", "2026-03-01", Rates { hours: 100, spending: 4, equipment: 2 })
  add_period(ada, "First prototype", "2026-08-01", Rates { hours: 75, spending: 3, equipment: 1.5 })
  add_period(ada, "Field trials", "2027-01-01", Rates { hours: 50, spending: 2, equipment: 1 })
  add_period(ada, "After the seed round", "2027-06-01", Rates {
    hours: 20,
    spending: 1,
    equipment: 0.5,
  })

  (bo, cy, di) = (invited("Bo").0, invited("Chiara").0, invited("Devraj").0)

  log_months(ada, bo, "Optical design", from: 0, hours: 120)
  log_months(bo, ada, "Receiver electronics", from: 1, hours: 90)
  log_months(cy, ada, "Point cloud firmware", from: 3, hours: 140)
  log_months(di, bo, "Customer trials", from: 7, hours: 110)
  _ = vouched(ada, cy, put_in(:equipment, 2_400, "2026-04-20", "Optical table and mounts"))
  _ = vouched(di, cy, put_in(:spending, 6_200, "2026-11-03", "MEMS mirror evaluation kits"))
  diodes =
    vouched(bo, ada, put_in(:spending, 8_450, "2026-06-12", "905 nm laser diodes and drivers"))
  record_payment(ada, diodes, 3_000, "2026-12-15")
  confirm_payment(bo, diodes)
  boards =
    vouched(bo, cy, put_in(:spending, 1_180.4, "2026-09-18", "Second run of receiver boards"))
  wait(25h)

  record_payment(ada, boards, 600)
  payout = record_payout(ada, Terms {
    founder_id: id_of(ada, "Bo"),
    kind: :hours,
    total: 640,
    day: date("2027-02-26"),
    note: "Back pay, from the grant",
  })

  rig = bo.send(Server.entries.log(put_in(:equipment, 900, "2027-02-24", "My 2 GHz oscilloscope")))
  cy.send(Server.vouching.question(seen(cy, rig), "Is that a week's rent, or a month's?"))
  _ = cy.send(Server.entries.log(put_in(:hours, 11.5, "2027-03-01", "Fog test at the airfield")))
  _ = di.send(
    Server.entries.log(put_in(:spending, 342.18, "2027-02-26", "Retroreflective targets"))
  )
  Halo { ada, bo, olga: invited("Olga", :observer).0, diodes, payout }
}

fn add_period(lead: TestClient, name: Str, starts: Str, rates: Rates) {
  lead.send(Server.periods.add(Period { name, starts: date(starts), rates }))
}

fn log_months(founder: TestClient, voucher: TestClient, description: Str, from: Int, hours: Int) {
  for month in from..12 {
    day = date("2026-03-01").plus_months(month) else never
    amount = Hundredths.units(100 * (hours + month * 37 % 50))
    _ = vouched(founder, voucher, Contribution {
      description,
      amount,
      day,
      until: day.with_day(31),
    })
  }
}

test "every screen fits a phone" with scenarios, test_tabs {
  set_time_limit(3m)
  play(() => {
    halo = halo_lidar()
    tab = halo.bo.open_tab("/")
    tab.resize(360, 740)
    for screen in [
      "",
      "inbox",
      "entries",
      "entries/{halo.diodes}",
      "log",
      "payouts",
      "payouts/{halo.payout}",
      "activity",
      "rates",
      "team",
      "account",
      "pay",
    ] {
      tab.visit("/{screen}")
      expect tab.count(css("main h1")) == 1 and not tab.overflows_horizontally(css("html"))
    }

    ask_for_preview(tab, "5000")
    expect tab.is_visible("Record this payout") and not tab.overflows_horizontally(css("html"))
  })
}

test "clicking and typing at random never breaks the page" with scenarios, test_tabs {
  set_time_limit(3m)
  play(() => {
    halo = halo_lidar()
    halo.ada.open_tab("/rates").run_random_steps(60)
    halo.bo.open_tab("/entries/{halo.diodes}").run_random_steps(60)
    halo.bo.open_tab("/payouts/{halo.payout}").run_random_steps(30)
    halo.ada.open_tab("/pay").run_random_steps(30)
    halo.ada.open_tab("/entries").run_random_steps(30)
    halo.olga.open_tab("/").run_random_steps(30)
  })
}
