import test_tabs { css }
import server/scenarios { TestClient, becomes_true }
import ../share/contribution { Contribution }
import ../share/rates { date }
import ./entries
import ./inbox
import ./main { play }
import ./people
import ./testing/companies { Startup, Team, mistyped_startup }
import ./testing/helpers { bos_points, change_amount, details, id_of, put_in, seen }
import ./testing/samples { bos_hours, vouched_by }

fn week_28(description: Str) -> Contribution {
  Contribution { ..put_in(:hours, 40, "2026-07-06", description), until: date("2026-07-10") }
}

// Each entry that's waiting for this founder's vouch, and its twin.
fn marks(founder: TestClient) -> List<Text> {
  founder.send(Server.inbox.list())
    .filter(item => item.tray is :to_vouch)
    .map(item => "{item.entry.contribution.description}: {item.entry.twin?.description else "-"}")
}

test "work that's logged twice is marked until it's vouched for or changed"
    with scenarios, test_tabs {
  play(() => {
    Team { ada, bo, cy, .. } = mistyped_startup().team
    firmware = bo.send(Server.entries.log(week_28("Firmware")))
    again = bo.send(Server.entries.log(week_28("Week 28")))
    (adas, links) = (ada.open_tab("/inbox"), css(".possible-copy a"))
    expect adas.texts(css(".about > a")) == ["Firmware", "Week 28"]
    expect adas.texts(links) == ["Week 28", "Firmware"]

    adas.click("Vouch for Firmware")
    expect adas.texts(links) == ["Firmware"]
      and adas.count(css("[data-tray=just_vouched] .alert")) == 0
    expect details(ada, firmware).twin is none
    cys = cy.open_tab("/inbox")
    expect cys.attribute(links, "href") == "/entries/{firmware}"
    expect cys.texts(css(".possible-copy"))
      == ["Possible copy of Firmware, which has the same founder, kind, amount and days."]

    change_amount(bo, again, 39)
    expect becomes_true(15s, () => cys.count(links) == 0)
  })
}

test "a copy of a vouched entry is marked on its own screen, and can still be vouched for"
    with scenarios, test_tabs {
  play(() => {
    Startup { team, fifty } = mistyped_startup()
    Team { ada, bo, cy, .. } = team
    again = bo.send(Server.entries.log(put_in(:spending, 50, "2027-02-10", "Again")))
    _ = cy.send(Server.entries.log(put_in(:spending, 50, "2027-02-10", "Cy's")))
    _ = bo.send(Server.entries.log(put_in(:equipment, 50, "2027-02-10", "Scope")))
    expect marks(ada) == ["Again: Lenses", "Cy's: -", "Scope: -"]

    (bos, adas) = (bo.open_tab("/entries/{again}"), ada.open_tab("/entries/{again}"))
    for tab in [bos, adas] {
      expect tab.attribute(css(".possible-copy a"), "href") == "/entries/{fifty}"
    }

    adas.click("Vouch for Again")
    expect bos_points(ada) == 1_200 and adas.count(css(".possible-copy")) == 0
  })
}

test "the link is to the earliest logged of the others that are still there" with scenarios {
  play(() => {
    Team { ada, bo, .. } = mistyped_startup().team
    first = bo.send(Server.entries.log(Contribution { ..week_28("Z"), amount: 39 }))
    ids = ["Y", "X"].map(name => bo.send(Server.entries.log(week_28(name))))
    change_amount(bo, first, 40)
    expect marks(ada) == ["Z: Y", "Y: Z", "X: Z"]
    bo.send(Server.entries.delete(seen(bo, first)))
    expect marks(ada) == ["Y: X", "X: Y"]

    // A former founder still sees their own entries.
    ada.send(Server.people.set_role(id_of(ada, "Bo"), :observer))
    expect details(bo, ids[1]).twin?.id == ids[0]
  })
}

fn are_twins(first: Contribution, second: Contribution) -> Bool {
  entries: List<(Text, Entry)> = [
    ("1", Entry { ..vouched_by("cy"), contribution: first }),
    ("2", Entry { ..bos_hours(), contribution: second }),
  ]

  twin = twin_of(entries, "2", entries[1].1)
  expect twins_of(entries) == [none, twin]
  twin is not none
}

test "one day matches however it's written, and days that only overlap don't" {
  (monday, week) = (put_in(:hours, 8, "2026-07-06"), week_28("Firmware"))
  expect are_twins(monday, Contribution { ..monday, until: monday.day, notes: "Other notes" })
  expect not are_twins(week, Contribution { ..week, day: date("2026-07-07") })
  expect not are_twins(week, Contribution { ..week, until: date("2026-07-11") })
  expect not are_twins(week, Contribution { ..week, amount: 40.01 })
}
