import test_tabs { css }
import server/scenarios { TestClient, wait }
import ../share/rates { Rates, date, garage, prototype }
import ./account { signed_in }
import ./entries { details, put_in }
import ./main { play }
import ./people { invited }

// Adds Garage and Prototype, and returns the lead.
pub fn lead_with_rates() -> TestClient {
  ada = signed_in("ada")
  ada.send(Server.periods.add(prototype()))
  ada.send(Server.periods.add(garage()))
  ada
}

pub fn pilot(starts: Str) -> Period {
  Period {
    name: "Pilot",
    starts: date(starts),
    rates: Rates { hours: 40, spending: 2, equipment: 1 },
  }
}

test "a period that's worth more than an earlier one is refused" with scenarios {
  play(() => {
    ada = lead_with_rates()
    expect ada.send(Server.periods.add(pilot("2026-10-01"))) fails e
      and e.message.starts_with("Pilot comes before Prototype, so it has to be worth more.")
    expect ada.send(Server.periods.add(Period {
      ..garage(),
      name: "Again",
      starts: date("2027-06-01"),
    })) fails e and e.message.contains("comes before Again")

    expect ada.send(Server.periods.add(pilot("2027-01-01"))) fails e
      and e.message == "Prototype already starts on that day."
    expect ada.send(Server.periods.list()) == [garage(), prototype()]
  })
}

test "only the lead sets the rates" with scenarios, test_tabs {
  play(() => {
    (_, (bo, _)) = (lead_with_rates(), invited("Bo", each(:founder, :observer)))
    renamed = Edit.of(garage(), Period { ..garage(), name: "Mine" })
    expect bo.send(Server.periods.add(pilot("2027-06-01"))) fails e and e.kind is :forbidden
    expect bo.send(Server.periods.change(garage().starts, renamed)) fails e and e.kind is :forbidden
    expect bo.send(Server.periods.remove(Seen.of(garage()))) fails e and e.kind is :forbidden

    tab = bo.open_tab("/rates")
    expect tab.count(css(".period")) == 2 and tab.count(css("main button")) == 0
  })
}

test "the lead adds, changes and removes a period" with scenarios, test_tabs {
  play(() => {
    tab = lead_with_rates().open_tab("/rates")
    tab.click("Add a period")
    tab.type("Name", "Pilot")
    tab.type("First day", "2027-06-01")
    tab.type("Points for an hour", "40")
    tab.click("Save")
    expect tab.texts(css(".period h2")) == ["Garage", "Prototype", "Pilot"]
    expect tab.texts(css(".period .dates"))
      == ["Sep 1 – Dec 31, 2026", "Jan 1 – May 31, 2027", "From Jun 1, 2027"]
    expect tab.texts(css(".period .badge")) == ["Ended", "Current", "Upcoming"]
    expect tab.texts(css(".period dd")) == ["100", "4", "2", "60", "3", "1.5", "40", "3", "1.5"]

    tab.click("Edit Pilot")
    tab.type("Points for $1 spent", "2.25")
    tab.click("Save")
    expect tab.texts(css(".period dd"))[7] == "2.25"

    tab.click("Remove Pilot")
    tab.click("Remove")
    expect tab.texts(css(".period h2")) == ["Garage", "Prototype"]
  })
}

test "once something is logged, only periods that haven't begun can change"
    with scenarios, test_tabs {
  play(() => {
    ada = lead_with_rates()
    _ = ada.send(Server.entries.log(put_in(:hours, 10, "2026-10-01")))
    cheaper = Edit.of(prototype(), Period { ..prototype(), rates: pilot("2027-01-01").rates })
    expect ada.send(Server.periods.change(prototype().starts, cheaper)) fails e and is_fixed(e)
    expect ada.send(Server.periods.remove(Seen.of(prototype()))) fails e and is_fixed(e)
    expect ada.send(Server.periods.add(pilot(each("2027-02-01", "2027-03-01")))) fails e
      and is_fixed(e)

    ada.send(Server.periods.add(pilot("2027-03-02")))
    tab = ada.open_tab("/rates")
    expect tab.texts(css(".period .fixed")) == ["Fixed", "Fixed"] and tab.is_enabled("Edit Pilot")
    tab.visit("/")
    expect tab.texts(css(".upcoming")) == ["“Pilot” begins on Mar 2, 2027, with lower rates."]

    wait(15h)
    tab.visit("/rates")
    expect tab.texts(css(".period .badge")) == ["Ended", "Ended", "Current"]
    expect tab.count(css(".period .fixed")) == 3
  })
}

test "new rates leave earlier days alone, and are fixed when their day comes" with scenarios {
  play(() => {
    ada = lead_with_rates()
    logged_before = ada.send(Server.entries.log(put_in(:hours, 10, "2027-03-01")))
    ada.send(Server.periods.add(pilot("2027-03-02")))
    wait(15h)
    expect ada.send(Server.periods.remove(Seen.of(pilot("2027-03-02")))) fails e and is_fixed(e)

    logged_after = ada.send(Server.entries.log(put_in(:hours, 10, "2027-03-01")))
    in_pilot = ada.send(Server.entries.log(put_in(:hours, 10, "2027-03-02")))
    expect [logged_before, logged_after, in_pilot].map(id => "{details(ada, id).worth}")
      == ["600.0000", "600.0000", "400.0000"]
  })
}

fn is_fixed(error: calls.CallError) -> Bool {
  error.message.contains("rates up to today are fixed")
}
