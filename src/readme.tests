// Follows the example in README.md, step by step.
import test_tabs { BrowserTab, css, open_tab }
import server/scenarios { checkpoint }
import ./main { play }
import ./testing/helpers { mailed_code, sign_in_by_form }

fn open_log_form(tab: BrowserTab, kind: Str, description: Str, day: Str) {
  tab.click("Overview")
  tab.click("Log a contribution")
  tab.click(kind)
  tab.type("What was it?", description)
  tab.type("Date", day)
}

test "the README's example gives the figures that it shows" with scenarios, test_tabs {
  set_time_limit(3m)
  play(() => {
    ada = open_tab("/")
    sign_in_by_form(ada, "ada", "a-password")
    ada.click("Give your name")
    ada.type("Your name", "Ada")
    ada.click("Save name")

    ada.click("Rates")
    ada.click("Add a period")
    ada.type("Name", "Garage")
    ada.type("First day", "2026-01-01")
    ada.click("Save")
    expect ada.texts(css(".period dd")) == ["100", "4", "2"]

    since = checkpoint()
    ada.click("Team")
    ada.type("Their name", "Bo")
    ada.type("Their email", "bo@example.com")
    ada.click("Invite")
    bo = open_tab("/reset#{mailed_code("bo", since)}", browser: "private")
    bo.type("Password", "a-password")
    bo.click("Set password")
    bo.click("Sign in with it")
    sign_in_by_form(bo, "bo", "a-password")

    open_log_form(ada, "Time", "Laser driver", "2026-04-06")
    ada.type("Hours worked", "12")
    ada.click("Log it")
    open_log_form(bo, "Spending", "Lenses", "2026-05-04")
    bo.type("Amount spent (USD)", "200")
    bo.click("Log it")
    expect [ada, bo].map(tab => tab.texts(css(".stats dd"))[3]) == ["1,200", "800"]
    expect [ada, bo].all(tab => tab.texts(css(".points")) == ["0"])

    for (tab, others) in [(ada, "Lenses"), (bo, "Laser driver")] {
      tab.click(css("nav a[href='/inbox']"))
      tab.click("Vouch for {others}")
    }

    ada.click("Overview")
    expect ada.texts(css(".standings .card > :is(h3, p)"))
      == ["Ada", "60.00%", "1,200 points", "Bo", "40.00%", "800 points"]

    ada.click("Ledger")
    ada.click("Lenses")
    ada.type("Repaid (USD)", "100")
    expect ada.is_visible("That's 50.00% of the entry, so it would remove 400 of its 800 points.")
    expect ada.texts(css(".shift")) == ["60.00% → 75.00%", "40.00% → 25.00%"]
    expect ada.texts(css(".points")) == ["800"]
  })
}
