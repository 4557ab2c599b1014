import tasks
import test_tabs { css }
import server/scenarios { becomes_true, wait }
import ../share/rates { date, garage, pilot, prototype, with_rates }
import ./entries
import ./history
import ./inbox
import ./main { play }
import ./people
import ./testing/companies { Team, first_year, lead_with_rates, mistyped_startup, seed }
import ./testing/helpers { bos_points, change_period, details, invited, put_in, seen, vouched }

test "a period that's worth more than an earlier one is refused" with scenarios {
  play(() => {
    ada = lead_with_rates()
    expect ada.send(Server.periods.add(pilot("2026-10-01"))) fails e
      and e.message.starts_with("Pilot comes before Prototype, so it has to be worth more.")
    expect ada.send(Server.periods.add(Period {
      ..garage(),
      name: "Again",
      starts: date("2027-06-01"),
    })) fails e and e.message.contains("comes before Again")

    expect ada.send(Server.periods.add(pilot("2027-01-01"))) fails e
      and e.message == "Prototype already starts on that day."
    expect ada.send(Server.periods.list()) == [garage(), prototype()]
  })
}

test "only the lead sets the rates" with scenarios, test_tabs {
  play(() => {
    (_, (bo, _)) = (lead_with_rates(), invited("Bo", each(:founder, :observer)))
    renamed = Edit.of(garage(), Period { ..garage(), name: "Mine" })
    expect bo.send(Server.periods.add(pilot("2027-06-01"))) fails e and e.kind is :forbidden
    expect bo.send(Server.periods.change(garage().starts, renamed)) fails e and e.kind is :forbidden
    expect bo.send(Server.periods.remove(Seen.of(garage()))) fails e and e.kind is :forbidden

    tab = bo.open_tab("/rates")
    expect tab.count(css(".period")) == 2 and tab.count(css("main button")) == 0
  })
}

test "the lead adds, changes and removes a period" with scenarios, test_tabs {
  play(() => {
    tab = lead_with_rates().open_tab("/rates")
    tab.click("Add a period")
    tab.type("Name", "Pilot")
    tab.type("First day", "2027-06-01")
    tab.type("Points for an hour", "40")
    tab.click("Save")
    expect tab.texts(css(".period h2")) == ["Garage", "Prototype", "Pilot"]
    expect tab.texts(css(".period .dates"))
      == ["Sep 1 – Dec 31, 2026", "Jan 1 – May 31, 2027", "From Jun 1, 2027"]
    expect tab.texts(css(".period .badge")) == ["Ended", "Current", "Upcoming"]
    expect tab.texts(css(".period dd")) == ["100", "4", "2", "60", "3", "1.5", "40", "3", "1.5"]

    tab.click("Edit Pilot")
    tab.type("Points for $1 spent", "2.25")
    tab.click("Save")
    expect tab.texts(css(".period dd"))[7] == "2.25"

    tab.click("Remove Pilot")
    tab.click("Remove")
    expect tab.texts(css(".period h2")) == ["Garage", "Prototype"]
  })
}

test "once something is logged, a period that has begun isn't added, lowered or removed"
    with scenarios, test_tabs {
  play(() => {
    ada = lead_with_rates()
    _ = ada.send(Server.entries.log(put_in(:hours, 10, "2026-10-01")))
    cheaper = Edit.of(prototype(), Period { ..prototype(), rates: pilot("2027-01-01").rates })
    expect ada.send(Server.periods.change(prototype().starts, cheaper)) fails e
      and e.message == "Prototype has begun, so its rate for hours can't be lowered."
    expect ada.send(Server.periods.remove(Seen.of(prototype()))) fails e and is_fixed(e)
    expect ada.send(Server.periods.add(pilot(each("2027-02-01", "2027-03-01")))) fails e
      and is_fixed(e)

    ada.send(Server.periods.add(pilot("2027-03-02")))
    tab = ada.open_tab("/rates")
    expect tab.texts(css(".period .fixed")) == ["Fixed"] and tab.is_enabled("Edit Pilot")
    expect tab.is_enabled("Correct Prototype") and not tab.is_visible("Edit Prototype")
    tab.visit("/")
    expect tab.texts(css(".upcoming")) == ["“Pilot” begins on Mar 2, 2027, with lower rates."]

    wait(15h)
    tab.visit("/rates")
    expect tab.texts(css(".period .badge")) == ["Ended", "Ended", "Current"]
    expect tab.count(css(".period .fixed")) == 2
    expect tab.texts(css(".period button")) == ["Correct"] and tab.is_enabled("Correct Pilot")
  })
}

test "new rates leave earlier days alone, and are fixed when their day comes" with scenarios {
  play(() => {
    ada = lead_with_rates()
    logged_before = ada.send(Server.entries.log(put_in(:hours, 10, "2027-03-01")))
    ada.send(Server.periods.add(pilot("2027-03-02")))
    wait(15h)
    expect ada.send(Server.periods.remove(Seen.of(pilot("2027-03-02")))) fails e and is_fixed(e)

    logged_after = ada.send(Server.entries.log(put_in(:hours, 10, "2027-03-01")))
    in_pilot = ada.send(Server.entries.log(put_in(:hours, 10, "2027-03-02")))
    expect [logged_before, logged_after, in_pilot].map(id => "{details(ada, id).worth}")
      == ["600.0000", "600.0000", "400.0000"]
  })
}

fn is_fixed(error: calls.CallError) -> Bool {
  error.message.contains("rates up to today are fixed")
}

test "a mistyped rate is corrected from its period's first day, until it's used" with scenarios {
  play(() => {
    Team { ada, bo, cy, .. } = mistyped_startup().team
    corrected = with_rates(seed(), 60, 2, 1)
    change_period(ada, seed(), corrected)
    expect bos_points(ada) == 1_100

    _ = vouched(bo, cy, put_in(:hours, 5, each("2027-02-01", "2027-02-03")))
    expect bos_points(ada) == 1_400
    expect change_period(ada, corrected, with_rates(seed(), 70, 2, 1)) fails e
      and e.message == "Seed already has an entry for hours, so that rate is fixed."
  })
}

test "a refused correction saves nothing, and says what's in the way" with scenarios {
  play(() => {
    Team { ada, bo, .. } = mistyped_startup().team
    activity = ada.send(Server.history.recent(none))
    for (was, now, reason) in [
      (seed(), with_rates(seed(), 100.01, 2, 1), "Garage comes before Seed, so it has to be worth"),
      (seed(), with_rates(seed(), 0, 3, 1), "Seed already has an entry for spending"),
      (seed(), with_rates(seed(), 0, 2, 0.5), "its rate for equipment can't be lowered"),
      (seed(), with_rates(seed(), 60, 3, 1), "Seed already has an entry for spending"),
      (seed(), with_rates(seed(), 60, 2, 0.5), "its rate for equipment can't be lowered"),
      (first_year(), with_rates(first_year(), 100, 4, 3), "Garage has ended"),
      (seed(), Period { ..seed(), starts: date("2027-02-02") }, "its first day is fixed"),
      (seed(), Period { ..seed(), starts: date("2027-03-02") }, "its first day is fixed"),
      (seed(), Period { ..with_rates(seed(), 60, 2, 1), name: "Sprout" }, "its name is fixed"),
    ] {
      expect change_period(ada, was, now) fails e and e.message.contains(reason)
    }

    expect change_period(bo, seed(), with_rates(seed(), 60, 2, 1)) fails e and e.kind is :forbidden
    expect ada.send(Server.periods.list()) == [first_year(), seed()]
    expect ada.send(Server.history.recent(none)) == activity
  })
}

test "an unvouched entry stops a correction, until it's deleted" with scenarios {
  play(() => {
    Team { ada, cy, .. } = mistyped_startup().team
    (logged, corrected) = (put_in(:hours, 8, "2027-02-15"), with_rates(seed(), 60, 2, 1))
    id = cy.send(Server.entries.log(logged))
    expect change_period(ada, seed(), corrected) fails e and e.message.contains("entry for hours")
    cy.send(Server.entries.delete(seen(cy, id)))
    change_period(ada, seed(), corrected)
    expect details(cy, cy.send(Server.entries.log(logged))).worth == 480
  })
}

test "a period can be corrected on its first day and its last, but not after" with scenarios {
  play(() => {
    Team { ada, bo, .. } = mistyped_startup().team
    next = with_rates(pilot("2027-03-02"), 0, 1, 1)
    ada.send(Server.periods.add(next))
    corrected = with_rates(seed(), 60, 2, 1)
    change_period(ada, seed(), corrected)
    _ = bo.send(Server.entries.log(put_in(:hours, 1, "2027-03-01")))

    wait(15h)
    expect change_period(ada, corrected, with_rates(seed(), 60, 2, 2)) fails e
      and e.message == "Seed has ended, so it can't be changed."
    expect change_period(ada, next, with_rates(next, 60, 2, 1)) fails e
      and e.message.starts_with("Seed comes before Pilot")
    change_period(ada, next, with_rates(next, 60, 1.99, 1))
  })
}

test "an entry that races a correction has the rate that its period ends up with" with scenarios {
  play(() => {
    Team { ada, bo, cy, .. } = mistyped_startup().team
    logging = Server.entries.log(put_in(:hours, 1, "2027-02-15"))
    correcting = Server.periods.change(seed().starts, Edit.of(seed(), with_rates(seed(), 60, 2, 1)))
    simulate(only: [], () => {
      replies = tasks.map_index(3, i => match i {
        0 => bo.post_call(logging)
        1 => ada.post_call(correcting)
        else => cy.post_call(logging)
      })

      rate = ada.send(Server.periods.list())[1].rates.hours
      expect if replies[1].contains("entry for hours") { rate == 0 } else { rate == 60 }
      waiting = ada.send(Server.inbox.list())
      expect waiting.map(item => item.entry.rate) == [rate, rate]
    })
  })
}

test "the rates screen offers the lead a correction while there's one to make"
    with scenarios, test_tabs {
  play(() => {
    Team { ada, bo, .. } = mistyped_startup().team
    expect bo.open_tab("/rates").count(css("main button")) == 0
    tab = ada.open_tab("/rates")
    tab.click("Correct Seed")
    expect tab.is_disabled("Points for $1 spent") and tab.is_enabled("Points for $1 of rent saved")
    tab.type("Points for an hour", "100.01")
    tab.click("Save")
    expect tab.has_text(css("form"), "Garage comes before Seed")
    tab.type("Points for an hour", "60")
    tab.click("Save")
    expect tab.texts(css(".period dd")) == ["100", "4", "2", "60", "2", "1"]

    tab.click("Correct Seed")
    tab.type("Points for an hour", "70")
    _ = bo.send(Server.entries.log(put_in(:hours, 1, "2027-02-01")))
    _ = bo.send(Server.entries.log(put_in(:equipment, 1, "2027-03-01")))
    expect becomes_true(15s, () => tab.count(css(".period .fixed")) == 2)
    tab.click("Save")
    expect tab.has_text(css("form"), "Seed already has an entry for hours")
    tab.click("Cancel")
    expect tab.count(css(".period button")) == 0
  })
}

test "no correction is offered for a rate that has no room to rise" with scenarios {
  play(() => {
    ada = mistyped_startup().team.ada
    expect ada.send(Server.periods.correctable()) == [:hours, :equipment]
    change_period(ada, seed(), with_rates(seed(), 100, 2, 1.99))
    expect ada.send(Server.periods.correctable()) == [:equipment]
  })
}

test "a rate has no room at its limit, or where its period would equal the last" {
  expect has_room(with_rates(seed(), 9_999.99, 2, 1).rates, :hours, none)
  expect not has_room(with_rates(seed(), 10_000, 2, 1).rates, :hours, none)
  expect has_room(with_rates(seed(), 100, 3.98, 2).rates, :spending, garage().rates)
  expect not has_room(with_rates(seed(), 100, 3.99, 2).rates, :spending, garage().rates)
}

test "a lead who is demoted on the rates screen loses just the buttons" with scenarios, test_tabs {
  play(() => {
    (ada, (di, di_id)) = (mistyped_startup().team.ada, invited("Di", :lead))
    tab = di.open_tab("/rates")
    expect tab.is_enabled("Correct Seed")
    ada.send(Server.people.set_role(di_id, :founder))
    expect becomes_true(15s, () => tab.count(css("main button")) == 0)
    expect tab.count(css(".period")) == 2 and not tab.screen().contains("permission")
    expect di.send(Server.periods.correctable()) fails e and e.kind is :forbidden
  })
}
