// The other rules refuse each of these first, so they're put to the functions themselves.
import ./entry { Repayment }
import ./testing/samples { bos_hours, four_hours, proposed_by, repaid, this_morning, vouched_by }

test "nobody gives themselves points" {
  expect gives_self_no_points(none, bos_hours(), "bo")
  expect gives_self_no_points(bos_hours(), vouched_by("cy"), "cy")
  expect not gives_self_no_points(each<Entry?>(none, bos_hours()), vouched_by("cy"), "bo")
  expect not gives_self_no_points(repaid("ada", "bo"), vouched_by("cy"), "bo")
  expect not gives_self_no_points(
    vouched_by("cy"),
    Entry { ..vouched_by("cy"), rate: 100.01 },
    "bo",
  )
  expect not gives_self_no_points(
    vouched_by("cy"),
    Entry { ..vouched_by("cy"), founder_id: "ada" },
    "ada",
  )
}

fn is_agreed(user_id: Str, was: Entry, now: Entry?) -> Bool {
  takes_only_what_was_agreed(was, now, user_id, this_morning())
}

test "only whoever vouched takes points by undoing it, and only for a day" {
  expect is_agreed("cy", vouched_by("cy", ago: 24h - 1ms), bos_hours())
  expect not is_agreed("cy", vouched_by("cy", ago: 24h), bos_hours())
  expect not is_agreed("cy", repaid("ada", "bo"), bos_hours())
  expect not is_agreed("ada", vouched_by("cy"), each<Entry?>(none, bos_hours()))
  expect not is_agreed("cy", vouched_by("cy"), Entry { ..vouched_by("cy"), founder_id: "ada" })
}

test "an entry loses just its stake in a payout, and only to a confirmation" {
  (waiting, paid) = (proposed_by("ada"), repaid("ada", "bo"))
  expect loses_only_its_stake(waiting, paid, "bo", true)
  expect loses_only_its_stake(waiting, vouched_by("cy"), "bo", false)
  expect not loses_only_its_stake(waiting, paid, "ada", true)
  expect not loses_only_its_stake(waiting, paid, "bo", false)
  expect not loses_only_its_stake(waiting, each(vouched_by("cy"), bos_hours()), "bo", true)
}

test "a waiting repayment lets someone else take what it's worth, and nothing else" {
  expect is_agreed("ada", proposed_by("bo"), each(repaid("bo", "ada"), vouched_by("cy")))
  expect not is_agreed("ada", vouched_by("cy"), proposed_by("bo"))
  expect not is_agreed("ada", proposed_by("cy"), repaid("cy", "ada"))
  expect not is_agreed("ada", proposed_by("bo"), Entry { ..proposed_by("bo"), rate: 60 })
  expect not is_agreed("ada", proposed_by("bo"), Entry {
    ..repaid("bo", "ada"),
    proposal: proposed_by("bo").proposal,
  })

  var payment = four_hours()
  payment.amount = 4.01
  repayments = [Repayment { payment, recorded_by: "bo", confirmed_by: "ada" }]
  expect not is_agreed("ada", proposed_by("bo"), Entry { ..vouched_by("cy"), repayments })
}
