import calls { Edit }
import server/access_test { Customer }
import server/scenarios { Reply, TestClient, anonymous }
import server/two_worlds
import ../share/contribution { Contribution, Payment }
import ../share/rates { date, garage, pilot }
import ./account
import ./bulk_vouching
import ./entries
import ./main { play }
import ./payout { Plan, Terms }
import ./payouts
import ./people
import ./periods
import ./receipts
import ./repayments
import ./vouching
import ./testing/companies { lead_with_rates }
import ./testing/helpers {
  attach_file, confirm_payment, details, id_of, invited, ledger_lines, previewed, put_in,
  record_payment, record_payout, seen, signed_in, terms_for, vouched,
}

const today = "2027-03-01"

// This finds each export by itself, and fails if someone can use what isn't for their role, or see
// or change what's another's.
test "each route keeps people apart" with scenarios {
  set_time_limit(5m)
  access_test.run(play_with_rates, set_up_users, [
    :shared("/_calls/reset/*"),
    :shared("/_calls/people/list /_calls/periods/list /_calls/ownership/*"),
  ])
}

// This plays a scene twice, changing only a secret, and fails if any route then sends an outsider
// something different.
test "only a lead can tell what someone's email address is" with scenarios {
  set_time_limit(5m)
  two_worlds.run(play, worlds => {
    (ada, (bo, _)) = (lead_with_rates(), invited("Bo"))
    attach_file(bo, bo.send(Server.entries.log(put_in(:hours, 8, "2027-02-01"))))
    ada.send(Server.periods.add(pilot("2027-06-01")))
    _ = worlds.secretly_either(
      owner: ada,
      outsiders: [bo, anonymous()],
      () => ada.post_call(Server.people.invite("Ann", "ann@example.com", :founder)),
      () => ada.post_call(Server.people.invite("Ann", "amy@example.com", :founder)),
    )
    _ = bo.post_call(Server.periods.remove(Seen.of(pilot("2027-06-01"))))
    _ = vouched(bo, ada, put_in(:spending, 8, "2027-02-01"))
    try_paying(bo, previewed(bo, terms_for(id_of(ada, "Bo"), 1, today)).plan)
  })
}

test "an observer can't tell what an entry was for" with scenarios {
  set_time_limit(5m)
  two_worlds.run(play, worlds => {
    (ada, (olga, _)) = (lead_with_rates(), invited("Olga", :observer))
    _ = worlds.secretly_either(
      owner: ada,
      outsiders: [olga, anonymous()],
      () => ada.post_call(
        Server.entries.log(put_in(:spending, 900, "2027-02-01", "Patent lawyer"))
      ),
      () => ada.post_call(Server.entries.log(put_in(:spending, 900, "2027-02-01", "Laser diodes"))),
    )
    expect olga.send(Server.periods.remove(Seen.of(garage()))) fails e and e.kind is :forbidden
    expect attach_file(olga, ledger_lines(ada)[0].id) fails e and e.kind is :not_found
    _ = olga.send(Server.account.rename(Edit.of("Olga", "Olga B")))
    try_paying(olga, Plan { terms: terms_for(id_of(ada, "Ada"), 1, today), parts: [] })
  })
}

// Olga was a founder, so her own screens have something on them.
test "an observer can't read any note, receipt, question or answer, and only sees that a question is open"
    with scenarios {
  set_time_limit(5m)
  other_words = each<Str?>("laser", none)
  two_worlds.run(play, worlds => {
    (ada, (bo, _), (olga, olga_id)) = (lead_with_rates(), invited("Bo"), invited("Olga"))
    own = vouched(olga, ada, put_in(:hours, 8, "2027-02-01"))
    record_payment(ada, own, 1)
    ada.send(Server.people.set_role(olga_id, :observer))
    open = bo.send(Server.entries.log(put_in(:spending, 900, "2027-02-01")))
    repaid = vouched(bo, ada, put_in(:equipment, 70, "2027-02-02"))
    _ = worlds.secretly_either(
      owner: bo,
      outsiders: [olga, anonymous()],
      () => write_everywhere(bo, ada, open, repaid, "patent"),
      () => write_everywhere(bo, ada, open, repaid, other_words),
    )

    try_paying(olga, Plan { terms: terms_for(id_of(ada, "Bo"), 1, today), parts: [] })

    // An id and its revision have to agree, which the test wouldn't manage by itself.
    for id in [open, repaid] {
      for revision in 0..=5 { try_each_decision(olga, Seen.of(Version { id, revision })) }
    }
  })
}

// Until it's confirmed, a payout moves no points. Olga has one of her own.
test "an observer can't tell what someone else's payout is, or what they're owed" with scenarios {
  set_time_limit(5m)
  two_worlds.run(play, worlds => {
    (ada, (bo, bo_id), (olga, olga_id)) = (lead_with_rates(), invited("Bo"), invited("Olga"))
    _ = vouched(olga, ada, put_in(:spending, 8, "2027-02-01"))
    _ = record_payout(ada, terms_for(olga_id, 1, today))
    ada.send(Server.people.set_role(olga_id, :observer))
    for day in ["2027-02-01", "2027-02-02"] { _ = vouched(bo, ada, put_in(:spending, 70, day)) }
    small = previewed(ada, terms_for(bo_id, 20, today)).plan
    large = previewed(ada, Terms { ..terms_for(bo_id, 90, today), note: "From the grant" }).plan
    _ = worlds.secretly_either(
      owner: ada,
      outsiders: [olga, anonymous()],
      () => ada.post_call(Server.payouts.record(Seen.of(small))),
      () => ada.post_call(Server.payouts.record(Seen.of(large))),
    )
    try_paying(olga, small)
    _ = olga.post_call(Server.periods.remove(Seen.of(garage())))
    expect attach_file(olga, small.parts[0].entry.id) fails e and e.kind is :not_found
  })
}

fn try_paying(outsider: TestClient, plan: Plan) {
  _ = outsider.post_call(Server.payouts.preview(plan.terms))
  _ = outsider.post_call(Server.payouts.record(Seen.of(plan)))
}

// Puts `words` in each place that takes any. With none, it makes only the changes that the split
// shows: a repayment that's confirmed, and a question that's left open.
fn write_everywhere(
  founder: TestClient,
  other: TestClient,
  open: Str,
  repaid: Str,
  words: Str?,
) -> Reply {
  payment = Payment { amount: 20, day: date(today), note: words else "" }
  other.send(Server.repayments.record(seen(other, repaid), payment))
  confirm_payment(founder, repaid)
  if words is some(word) {
    other.send(Server.repayments.record(seen(other, repaid), payment))
    saved = details(founder, open).contribution
    reworded = Contribution { ..saved, description: "The {word} bill", notes: "For the {word}" }
    _ = founder.send(Server.entries.change(open, Edit.of(saved, reworded)))
    attach_file(founder, open, "%PDF-1.4\n{word}", name: "{word}.pdf")
    other.send(Server.vouching.question(seen(other, open), "Which {word}?"))
    founder.send(Server.vouching.answer(seen(founder, open), "The first {word}."))
  }

  other.send(Server.vouching.question(seen(other, open), "Was the {words else "rest"} needed?"))
  founder.post_call(Server.entries.one(open))
}

fn try_each_decision(outsider: TestClient, version: Seen<Version>) {
  _ = outsider.post_call(Server.entries.delete(version))
  _ = outsider.post_call(Server.receipts.remove(version))
  _ = outsider.post_call(Server.vouching.vouch(version))
  _ = outsider.post_call(Server.bulk_vouching.vouch([version.value]))
  _ = outsider.post_call(Server.vouching.take_back(version))
  _ = outsider.post_call(Server.vouching.question(version, "Why?"))
  _ = outsider.post_call(Server.vouching.answer(version, "So."))
  _ = outsider.post_call(Server.repayments.record(version, Payment { amount: 1, day: date(today) }))

  _ = outsider.post_call(Server.repayments.confirm(version))
  _ = outsider.post_call(Server.repayments.drop(version))
}

fn play_with_rates(scene: fn()) {
  play(() => {
    _ = lead_with_rates()
    scene()
  })
}

// This is called twice, on one server. Founders share everything, so the people to keep apart are
// observers. Each of these was a founder, and has an entry from then.
fn set_up_users(name: Str) -> Customer {
  lead = signed_in("ada")
  ((observer, observer_id), (founder, _)) = (invited(name), invited("founder-{name}"))
  ((signed_out, _), (leaver, leaver_id)) = (invited("old-{name}"), invited("left-{name}"))
  expect signed_out.post("/_calls/sign_out", "").status() == 204
  scope = add_entries(observer, lead, name)
  slip = vouched(observer, lead, put_in(:spending, 5, "2027-02-03", "{name}'s cables"))
  lead.send(Server.people.set_role(observer_id, :observer))

  lead.send(Server.people.invite("new-{name}", "new-{name}@example.com", :founder))
  leads_own = lead.send(Server.entries.log(put_in(:hours, 1, "2027-02-03")))
  founder.send(Server.vouching.question(seen(founder, leads_own), "Which optics?"))
  (to_repay, to_answer, invitee) =
    (seen(lead, scope), seen(lead, leads_own), id_of(lead, "new-{name}"))

  to_take_back = seen(lead, slip)
  back_pay = Terms { ..terms_for(observer_id, 2, today), kind: :hours, note: "{name}'s back pay" }
  to_pay = Seen.of(previewed(lead, back_pay).plan)

  // Each of these only works once, so the test has the others try it first. It only does that for
  // people whom no later step mentions, so these come last, after every read.
  lead.send(Server.repayments.record(to_repay, Payment { amount: 3, day: date(today) }))
  _ = lead.send(Server.payouts.record(to_pay))
  lead.send(Server.vouching.answer(to_answer, "The collimator."))
  lead.send(Server.vouching.take_back(to_take_back))
  lead.send(Server.people.withdraw(invitee))
  Customer {
    people: [observer],
    staff: [copy lead, copy founder],
    staff_only: [
      only_for_leads,
      "/_calls/bulk_vouching/* /_calls/payouts/preview /_calls/payouts/record",
      "/_calls/history/recent /_calls/receipts/* /_calls/repayments/record /_calls/vouching/* /_calls/entries/* except /_calls/entries/one",
    ],
    refused: [(signed_out, "/_calls/workspace/context"), (founder, only_for_leads)],
    leavers: [(leaver, lead.new_call(Server.people.set_disabled(leaver_id, true)))],
  }
}

// Returns the id of one that's vouched for.
fn add_entries(founder: TestClient, lead: TestClient, name: Str) -> Text {
  _ = vouched(founder, lead, put_in(:hours, 8, "2027-02-01", "{name}'s hours"))
  _ = vouched(founder, lead, put_in(:hours, 2, "2027-02-02", "{name}'s overtime"))
  parts = founder.send(Server.entries.log(put_in(:spending, 80, "2027-02-02", "{name}'s parts")))
  attach_file(founder, parts, "%PDF-1.4\n{name}'s receipt")
  vouched(founder, lead, put_in(:equipment, 9, "2027-02-01", "{name}'s scope"))
}

// What others may use follows `except`, so that a route that's added later is tested too.
const only_for_leads = """
  /_calls/people/* /_calls/periods/* /_calls/workspace/*
  except /_calls/people/list /_calls/periods/list /_calls/workspace/context
  """
