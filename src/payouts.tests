import server/scenarios { TestClient }
import ../share/contribution { Contribution }
import ../share/rates { date }
import ./entries { put_in }
import ./main { play }
import ./owed { Grant, before_the_grant }
import ./repayments { confirm_payment, record_payment }
import ./vouching { vouched }
import ./history
import ./owed

// A payout to Bo for spending, oldest first.
pub fn to_bo(grant: Grant, total: Amount, day: Str = "2027-02-20") -> Terms {
  Terms { founder_id: grant.bo_id, kind: :spending, total, day: date(day) }
}

pub fn previewed(founder: TestClient, terms: Terms) -> Preview {
  founder.send(Server.payouts.preview(terms))
}

fn written(parts: [PartDetails]) -> Text {
  parts.map(part => "{part.description} {part.amount}").join(", ")
}

fn too_much(most: Str) -> Text { "The entries that this can draw on can take {most} at most." }

test "a preview fills the oldest entries or the newest, and changes nothing" with scenarios {
  play(() => {
    grant = before_the_grant()
    (balances, activity) =
      (grant.ada.send(Server.owed.balances()), grant.ada.send(Server.history.recent(none)))

    oldest = previewed(grant.ada, to_bo(grant, 850))
    expect written(oldest.parts) == "Diodes 500.00, Boards 300.00, Lenses 50.00"
    expect oldest.parts.map(part => part.points) == [2_000, 1_200, 200]
    expect (oldest.points, oldest.points_in_other_order) == (3_400, 3_000)
    expect (oldest.waiting, oldest.too_recent) == (0, 0)

    newest = previewed(grant.ada, Terms { ..to_bo(grant, 850), order: :newest_first })
    expect written(newest.parts) == "Cables 200.00, Lenses 100.00, Boards 300.00, Diodes 250.00"
    expect (newest.points, newest.points_in_other_order) == (3_000, 3_400)

    expect grant.ada.send(Server.owed.balances()) == balances
    expect grant.ada.send(Server.history.recent(none)) == activity
  })
}

test "a payout passes over later entries, and can't be more than the rest can take" with scenarios {
  play(() => {
    grant = before_the_grant()
    early = previewed(grant.ada, to_bo(grant, 900, "2027-02-09"))
    expect (early.points, early.waiting, early.too_recent) == (3_600, 0, 1)
    expect previewed(grant.ada, to_bo(grant, 900.01, "2027-02-09")) fails e
      and e.message == too_much("$900.00")

    expect previewed(grant.ada, to_bo(grant, 1_100, "2027-02-10")).points == 4_000
    expect previewed(grant.ada, to_bo(grant, 1_100.01, "2027-02-10")) fails e
      and e.message == too_much("$1,100.00")
    expect previewed(grant.ada, Terms { ..to_bo(grant, 20.01), kind: :hours }) fails e
      and e.message == too_much("20.00 hours")

    expect previewed(grant.ada, to_bo(grant, 1, "2027-03-01")).points == 4
    for day in ["2027-03-02", "9999-12-31"] {
      expect previewed(grant.ada, to_bo(grant, 1, day)) fails e and e.field == "day"
    }

    for terms in [
      Terms { ..to_bo(grant, 0.01), kind: :equipment },
      Terms { ..to_bo(grant, 0.01), founder_id: "nobody" },
      to_bo(grant, 0.01, "2026-05-03"),
    ] {
      expect previewed(grant.ada, terms) fails e and e.message == too_much("$0.00")
    }
  })
}

test "a run of days is placed by its last, and only what's left of an entry is drawn on"
    with scenarios {
  play(() => {
    grant = before_the_grant()
    rent = Contribution { ..put_in(:spending, 40, "2026-03-01", "Rent"), until: date("2026-09-09") }
    _ = vouched(grant.bo, grant.cy, rent)
    for (id, amount) in [(grant.diodes, Amount(499.99)), (grant.boards, Amount(300))] {
      record_payment(grant.ada, id, amount)
      confirm_payment(grant.bo, id)
    }

    expect written(previewed(grant.ada, to_bo(grant, 41)).parts)
      == "Diodes 0.01, Rent 40.00, Lenses 0.99"

    // Boards isn't counted, since nothing is left of it. Lenses is also too recent.
    record_payment(grant.ada, grant.lenses, 1)
    early = previewed(grant.ada, to_bo(grant, 0.01, "2026-09-08"))
    expect (early.waiting, early.too_recent) == (1, 2)
  })
}
