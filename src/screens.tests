// Every screen, with a year of a real company's entries.
import test_tabs { css }
import server/scenarios
import ./main { play }
import ./testing/companies { halo_lidar }
import ./testing/helpers { ask_for_preview }

test "every screen fits a phone" with scenarios, test_tabs {
  set_time_limit(3m)
  play(() => {
    halo = halo_lidar()
    tab = halo.bo.open_tab("/")
    tab.resize(360, 740)
    for screen in [
      "",
      "inbox",
      "entries",
      "entries/{halo.diodes}",
      "log",
      "payouts",
      "payouts/{halo.payout}",
      "activity",
      "rates",
      "team",
      "account",
      "pay",
    ] {
      tab.visit("/{screen}")
      expect tab.count(css("main h1")) == 1 and not tab.overflows_horizontally(css("html"))
    }

    ask_for_preview(tab, "5000")
    expect tab.is_visible("Record this payout") and not tab.overflows_horizontally(css("html"))
  })
}

test "clicking and typing at random never breaks the page" with scenarios, test_tabs {
  set_time_limit(3m)
  play(() => {
    halo = halo_lidar()
    halo.ada.open_tab("/rates").run_random_steps(60)
    halo.bo.open_tab("/entries/{halo.diodes}").run_random_steps(60)
    halo.bo.open_tab("/payouts/{halo.payout}").run_random_steps(30)
    halo.ada.open_tab("/pay").run_random_steps(30)
    halo.ada.open_tab("/entries").run_random_steps(30)
    halo.olga.open_tab("/").run_random_steps(30)
  })
}
