import test_tabs { css }
import server/scenarios { TestClient, anonymous, kill, start }
import ../share/contribution { Amount }
import ../share/rates { date }
import ./main { play }
import ./testing/companies { lead_with_rates }
import ./testing/helpers { change_amount, details, invited, put_in, seen, signed_in }

fn refusal(founder: TestClient, logged: Contribution) -> Text {
  _ = founder.send(Server.entries.log(logged)) catch e { return "{e.field else ""}: {e.message}" }
  ""
}

fn spanning(hours: Amount, first: Str, last: Str) -> Contribution {
  Contribution { ..put_in(:hours, hours, first), until: date(last) }
}

test "an entry gets the rate of its own period, however late it's logged" with scenarios {
  play(() => {
    ada = lead_with_rates()
    early = details(ada, ada.send(Server.entries.log(put_in(:hours, 7.5, "2026-12-31"))))
    expect early.period == "Garage" and early.worth == 750
    late = details(ada, ada.send(Server.entries.log(put_in(:equipment, 0.01, "2027-01-01"))))
    expect late.period == "Prototype" and late.worth == 0.015
  })
}

test "days that haven't come, have no rates or can't hold the hours are refused" with scenarios {
  play(() => {
    expect refusal(signed_in("ada"), put_in(:hours, 1, "2027-03-01"))
      == ": The lead founder hasn't set any rates yet."

    ada = lead_with_rates()
    expect refusal(ada, put_in(:hours, 24, "2027-03-01")) == ""
    expect refusal(ada, put_in(:hours, 1, each("2027-03-02", "9999-12-31")))
      .starts_with("day: That day hasn't come")
    expect refusal(ada, spanning(1, "2027-03-01", "2027-03-02"))
      .starts_with("until: That day hasn't come")
    expect refusal(ada, spanning(1, "2027-02-02", "2027-02-01")).starts_with("until: The last day")
    expect refusal(ada, put_in(:hours, 1, "2026-08-31"))
      .starts_with("day: There are no rates before 2026-09-01")
    expect refusal(ada, spanning(48, "2026-12-30", "2026-12-31")) == ""
    expect refusal(ada, spanning(48.01, "2026-12-30", "2026-12-31"))
      .starts_with("amount: Those dates only have 48 hours")
    expect refusal(ada, spanning(8, "2026-12-31", "2027-01-01"))
      .starts_with("until: Prototype began on 2027-01-01")
  })
}

test "an observer can't log or read an entry, and nor can a visitor" with scenarios {
  play(() => {
    (ada, (olga, _)) = (lead_with_rates(), invited("Olga", :observer))
    logging = Server.entries.log(put_in(:hours, 1, "2027-03-01"))
    id = ada.send(logging)
    expect olga.send(logging) fails e and e.kind is :forbidden
    expect details(olga, id) fails e and e.kind is :not_found
    expect details(anonymous(), id) fails e and e.kind is :signed_out
  })
}

test "an entry that's sent again after the server is killed is saved once" with scenarios {
  play(() => {
    same_call = lead_with_rates().with_header("idempotency-key", "k1")
    logging = Server.entries.log(put_in(:hours, 1, "2027-03-01"))
    id = same_call.send(logging)
    kill()
    start([])
    expect same_call.send(logging) == id and details(signed_in("ada"), id).worth == 60
  })
}

test "nobody edits or deletes someone else's entry, not even the lead" with scenarios {
  play(() => {
    (ada, (bo, _)) = (lead_with_rates(), invited("Bo"))
    id = bo.send(Server.entries.log(put_in(:hours, 8, "2027-03-01")))
    expect not details(ada, id).allowed.has(:change)
    expect change_amount(ada, id, 1) fails e and e.kind is :forbidden
    expect ada.send(Server.entries.delete(seen(ada, id))) fails e and e.kind is :forbidden
  })
}

// ## Through the page

test "a founder sees what an entry is worth, and logs, edits and deletes it"
    with scenarios, test_tabs {
  play(() => {
    tab = lead_with_rates().open_tab("/log")
    expect tab.value("Date") == "2027-03-01"
    tab.click("Spending")
    tab.type("What was it?", "Laser diodes")
    tab.type("Amount spent (USD)", "412.50")
    expect tab.texts(css(".estimate > *")) == ["Prototype: 3 points for $1 spent", "1,237.5 points"]
    tab.click("Log it")
    expect tab.texts(css(".stats dd"))[..4] == ["$412.50", "× 3", "points for $1 spent", "1,237.5"]

    tab.click("Edit")
    tab.type("Date", "2026-12-31")
    tab.click("Save")
    expect tab.texts(css(".stats dd"))[..4] == ["$412.50", "× 4", "points for $1 spent", "1,650"]
    expect tab.is_visible("Lead founder · Dec 31, 2026")

    address = tab.address()
    tab.click("Delete")
    tab.click("Delete it")
    expect tab.is_visible("The entry is deleted.") and tab.address() == "/entries"
    tab.visit(address)
    expect tab.is_visible("There's no such entry. It may have been deleted.")
  })
}

test "a mistake is explained at its field, and what was typed stays" with scenarios, test_tabs {
  play(() => {
    tab = lead_with_rates().open_tab("/log")
    tab.type("What was it?", "Firmware")
    tab.type("Hours worked", "0")
    tab.click("Log it")
    expect tab.texts(css(".field-error")) == ["Enter an amount from 0.01 to 1,000,000."]
    tab.type("Hours worked", "40")
    tab.click("Log it")
    expect tab.has_text(css(".field-error"), "Those dates only have 24 hours.")
    expect tab.value("What was it?") == "Firmware"
  })
}
