// Opens the data in test/earlier_data, which the build at 253398f saved in a scene. It begins as
// `after_bos_purchases` does, and then:
// - Bo and Ada each recorded a payout of $1,000 to Bo.
// - Ada took back her vouch for Bo's Optics.
// - Cy questioned Bo's Boards, Cables and Motor. Bo answered about Cables, Ada vouched for Motor,
//   and Bo then edited all three, which closed the question about Boards.
// - Bo became a lead, and invited Di, Ed, Fay and Gus. Fay accepted, and Ada invited Gus again.
// - Cy became a lead, invited Hal and Ivy, and was demoted. Ivy had accepted.
import calls
import test_tabs
import extra/data_table { Query }
import server/scenarios { anonymous, checkpoint, kill, start, wait }
import ./bulk_vouching
import ./inbox
import ./main { play_on }
import ./payouts
import ./people
import ./reset
import ./vouching
import ./testing/helpers {
  activity, id_of, invite_by, link_works, mailed_code, signed_in, team_names,
}

const first: [u8] = embed "../test/earlier_data/state.0"
const second: [u8] = embed "../test/earlier_data/state.1"
const end: [u8] = embed "../test/earlier_data/state.end"
const repeats: [u8] = embed "../test/earlier_data/state.repeats"

// The codes in the links that were mailed then.
const dis_code = "1cba252b4453d32162d8aa9ee657d5bn"
const eds_code = "ce19a44b9f59500766e1b5e0037df4en"
const guss_code = "0f16f9089b53f6b5f28c0788d00ecbdn"
const hals_code = "d1454f6b39395e8f49c48188cae7b72n"

fn play_upgraded(scene: fn()) {
  files: [(Str, [u8])] = [
    ("data/state.0", first),
    ("data/state.1", second),
    ("data/state.end", end),
    ("data/state.repeats", repeats),
  ]

  play_on(files, () => {
    // Every scene's calls have the same idempotency keys, so the saved ones have to expire first.
    wait(48h)
    scene()
  })
}

test "earlier payouts, vouches and invitations come under the new rules" with scenarios {
  play_upgraded(() => {
    ada = signed_in("ada")
    ids = ada.send(Server.payouts.list()).map(it => it.id)
    expect ids.map(id => ada.send(Server.payouts.one(id)).twin)
      == [some(:payout(ids[1])), some(:payout(ids[0]))]

    batch = ada.send(Server.bulk_vouching.preview(Query { search: "optics" }))
    expect batch.entries.is_empty() and batch.taken_back == 1

    ada.send(Server.people.set_disabled(id_of(ada, "Bo"), true))
    expect team_names(ada) == ["Ada", "Bo", "Cy", "Olga", "Fay", "Gus", "Hal", "Ivy"]
    expect not link_works(dis_code) and not link_works(eds_code) and link_works(guss_code)
  })
}

test "an invitation from a lead who was demoted earlier lets nobody in, until it's sent again"
    with scenarios {
  play_upgraded(() => {
    ada = signed_in("ada")
    if each(false, true) { ada.send(Server.people.set_role(id_of(ada, "Cy"), :lead)) }
    expect not link_works(hals_code)

    // Ivy has an account, so she can still reset her password, but a new link is no use to Hal.
    since = checkpoint()
    for name in ["hal", "ivy"] {
      anonymous().send(Server.reset.send_link("{name}@example.com"))
    }

    expect not link_works(mailed_code("hal", since)) and link_works(mailed_code("ivy", since))
    expect link_works(dis_code) and link_works(invite_by(ada, "Hal", :founder))
  })
}

test "a question that an earlier edit closed is opened again, once" with scenarios, test_tabs {
  play_upgraded(() => {
    kill()
    start([])
    (ada, bo) = (signed_in("ada"), signed_in("bo"))
    to_answer = bo.send(Server.inbox.list()).filter(it => it.tray is :to_answer).map(it => it.entry)
    expect to_answer.map(it => it.contribution.description) == ["Boards"]
    expect to_answer[0].question?.by == "Cy" and to_answer[0].question?.text == "What was it for?"
    expect activity(ada)[..2] == [
      "The server reopened an unanswered question about Boards",
      "Ada changed Cy's role from lead founder to founder",
    ]

    // That leaves Cables and Motor.
    batch = ada.send(Server.bulk_vouching.preview(Query {}))
    expect batch.questioned == 1 and batch.people.map(it => it.points) == [400]

    bo.send(Server.vouching.answer(calls.Seen.of(to_answer[0].version), "The receiver."))
    kill()
    start([])
    expect ada.send(Server.bulk_vouching.preview(Query {})).entries.size == 3
  })
}
