import tasks
import test_tabs { css }
import server/scenarios { becomes_true, wait }
import ../share/contribution { Contribution }
import ./entries
import ./main { play }
import ./testing/companies { lead_with_rates }
import ./testing/helpers { change_amount, details, invited, put_in, seen, vouched }

fn ten_hours() -> Contribution { put_in(:hours, 10, "2027-02-01") }

test "an entry earns nothing until another founder vouches for it" with scenarios, test_tabs {
  play(() => {
    (ada, (bo, _)) = (lead_with_rates(), invited("Bo"))
    id = ada.send(Server.entries.log(ten_hours()))
    (own_tab, bos_tab) = (ada.open_tab("/entries/{id}"), bo.open_tab("/entries/{id}"))
    expect own_tab.texts(css(".points")) == ["0"] and not own_tab.is_visible("Vouch for Optics")

    expect bos_tab.texts(css(".shift")) == ["0.00% → 100.00%"]
    bos_tab.click("Vouch for Optics")
    expect becomes_true(15s, () => own_tab.is_visible("Bo vouched for this on Mar 1, 2027."))
    expect own_tab.texts(css(".points")) == ["600"]
    bos_tab.click("Take back my vouch")
    expect bos_tab.texts(css(".points")) == ["0"]
  })
}

test "nobody vouches for their own entry, and an observer vouches for none" with scenarios {
  play(() => {
    (ada, (olga, _)) = (lead_with_rates(), invited("Olga", :observer))
    id = ada.send(Server.entries.log(ten_hours()))
    vouching = Server.vouching.vouch(seen(ada, id))
    expect ada.send(vouching) fails e and e.message == "You can't vouch for your own entry."
    expect olga.send(vouching) fails e and e.kind is :not_found
    expect details(ada, id).points == 0
  })
}

test "an entry that has changed can't be vouched for from a screen that's behind" with scenarios {
  play(() => {
    (ada, (bo, _)) = (lead_with_rates(), invited("Bo"))
    id = bo.send(Server.entries.log(ten_hours()))
    as_it_was = seen(ada, id)
    change_amount(bo, id, 20)
    expect ada.send(Server.vouching.vouch(as_it_was)) fails e and e.code == "changed_elsewhere"
  })
}

test "changing an entry takes its vouch away, but saving it as it was doesn't" with scenarios {
  play(() => {
    (ada, (bo, _)) = (lead_with_rates(), invited("Bo"))
    id = vouched(bo, ada, ten_hours())
    change_amount(bo, id, 10)
    expect details(bo, id).points == 600
    change_amount(bo, id, 20)
    expect details(bo, id).points == 0 and details(bo, id).status is :waiting
  })
}

test "only whoever vouched can take it back, and only for a day" with scenarios {
  play(() => {
    (ada, (bo, _), (cy, _)) = (lead_with_rates(), invited("Bo"), invited("Cy"))
    id = vouched(bo, cy, ten_hours())
    taking_back = Server.vouching.take_back(seen(cy, id))
    expect ada.send(taking_back) fails e and e.kind is :forbidden
    wait(23h)
    expect details(cy, id).allowed.has(:take_back)
    wait(1h)
    expect cy.send(taking_back) fails e and e.message.contains("24 hours")
    expect details(bo, id).points == 600
  })
}

test "of three founders who vouch at once, one does" with scenarios {
  play(() => {
    ada = lead_with_rates()
    others = ["Bo", "Cy", "Di"].map(name => invited(name).0)
    id = ada.send(Server.entries.log(ten_hours()))
    vouching = Server.vouching.vouch(seen(ada, id))
    simulate(only: [], () => {
      replies = tasks.map_index(others.size, i => others[i].post_call(vouching))
      expect replies.count(reply => reply.status() == 200) == 1
      expect replies.count(reply => reply.contains("already vouched")) == 2
      expect details(ada, id).points == 600
    })
  })
}

test "an edit that races a vouch never gets the new amount vouched for" with scenarios {
  play(() => {
    (ada, (bo, _)) = (lead_with_rates(), invited("Bo"))
    id = bo.send(Server.entries.log(ten_hours()))
    vouching = Server.vouching.vouch(seen(ada, id))
    simulate(only: [], () => {
      _ = tasks.map_index(2, i => if i == 0 {
        _ = ada.post_call(vouching)
      } else {
        change_amount(bo, id, 24)
      })

      expect details(bo, id).worth == 1_440 and details(bo, id).points == 0
    })
  })
}

test "a founder asks about an entry, and vouches once it's answered" with scenarios, test_tabs {
  play(() => {
    (ada, (bo, _)) = (lead_with_rates(), invited("Bo"))
    id = ada.send(Server.entries.log(ten_hours()))
    bos = bo.open_tab("/entries/{id}")
    bos.click("Ask about Optics")
    bos.type("Your question for Lead founder", "Which lens?")
    bos.click("Send")
    expect details(ada, id).status is :questioned and details(ada, id).points == 0

    adas = ada.open_tab("/entries/{id}")
    expect adas.is_visible("Bo asks: “Which lens?”")
    adas.click("Answer about Optics")
    adas.type("Your answer", "The collimator.")
    adas.click("Send")
    expect adas.texts(css(".history small"))[..2] == ["“The collimator.”", "“Which lens?”"]

    bos.reload()
    bos.click("Vouch for Optics")
    expect details(ada, id).points == 600
  })
}

test "only another founder asks, only its founder answers, and a vouch settles it" with scenarios {
  play(() => {
    (ada, (bo, _)) = (lead_with_rates(), invited("Bo"))
    id = ada.send(Server.entries.log(ten_hours()))
    expect ada.send(Server.vouching.question(seen(ada, id), "Why?")) fails e
      and e.kind is :forbidden
    expect ada.send(Server.vouching.answer(seen(ada, id), "So.")) fails e and e.kind is :forbidden
    bo.send(Server.vouching.question(seen(bo, id), "Wasn't it eight?"))
    expect bo.send(Server.vouching.question(seen(bo, id), "Well?")) fails e and e.kind is :forbidden
    expect bo.send(Server.vouching.answer(seen(bo, id), "Yes.")) fails e and e.kind is :forbidden

    change_amount(ada, id, 8)
    expect details(ada, id).status is :questioned
    bo.send(Server.vouching.vouch(seen(bo, id)))
    expect details(ada, id).question is none
    expect bo.send(Server.vouching.question(seen(bo, id), "Why?")) fails e and e.kind is :forbidden
  })
}

test "someone who is editing is warned if a vouch arrives meanwhile" with scenarios, test_tabs {
  play(() => {
    (ada, (bo, _)) = (lead_with_rates(), invited("Bo"))
    id = ada.send(Server.entries.log(ten_hours()))
    tab = ada.open_tab("/entries/{id}/edit")
    tab.type("Hours worked", "12")
    expect tab.count(css(".alert")) == 0
    bo.send(Server.vouching.vouch(seen(bo, id)))
    expect becomes_true(15s, () => tab.has_text(css("main"), "Bo vouched for this as it stands."))
    expect tab.value("Hours worked") == "12"
  })
}
