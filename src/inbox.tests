import test_tabs { css }
import server/scenarios { becomes_true, wait }
import ./main { play }
import ./vouching
import ./testing/companies { Pair, small_company }
import ./testing/helpers { change_amount, details, put_in, record_payment, seen }

test "each founder's inbox has just what's theirs to do" with scenarios, test_tabs {
  play(() => {
    Pair { ada, bo, diodes, unvouched } = small_company()
    wait(24h)
    _ = ada.send(Server.entries.log(put_in(:spending, 30, "2027-03-01", "Solder")))
    ada.send(Server.vouching.question(seen(ada, unvouched), "Which rig?"))
    record_payment(ada, diodes, 100)

    tab = bo.open_tab("/inbox")
    expect tab.texts(css("main h2"))
      == ["Repayments to confirm", "Questions to answer", "Entries to vouch for"]
    expect tab.texts(css(".about a")) == ["Laser diodes", "Test rig", "Solder"]
    expect tab.texts(css("main .number")) == ["−300 points", "600 points", "90 points"]
    expect tab.is_visible("Lead founder says that $100.00 was repaid on Mar 1, 2027.")
    expect tab.texts(css("nav .badge")) == ["3"]
    expect ada.open_tab("/inbox").is_visible("Nothing is waiting for you.")

    tab.click("Vouch for Solder")
    expect tab.texts(css("[data-tray=just_vouched] .about a")) == ["Solder"]
    expect tab.texts(css("nav .badge")) == ["2"]
  })
}

test "Vouch is stopped once if the entry has changed on the screen" with scenarios, test_tabs {
  play(() => {
    Pair { ada, bo, unvouched, .. } = small_company()
    tab = ada.open_tab("/inbox")
    change_amount(bo, unvouched, 24)
    expect becomes_true(15s, () => tab.is_visible("1,440 points"))
    tab.click("Vouch for Test rig")
    expect tab.has_text(css("body"), "has changed since") and details(ada, unvouched).points == 0
    tab.click("Vouch for Test rig")
    expect details(ada, unvouched).points == 1_440
  })
}
