// Breaks each rule about vouches on purpose.
import ./testing/rule_breaking { entry_rule }
import ./testing/samples { bos_hours, vouched_by }

test "only another founder vouches for an entry" {
  rule = "only another founder vouches for an entry"
  expect entry_rule("cy", bos_hours(), vouched_by("cy")) == ""
  expect entry_rule("bo", each<Entry?>(none, bos_hours()), vouched_by(each("bo", "cy"))) == rule
  expect entry_rule("olga", bos_hours(), vouched_by("olga")) == rule
  expect entry_rule("cy", bos_hours(), vouched_by("cy", ago: -48h)) == rule
}

test "changing an entry takes its vouch away" {
  var padded = vouched_by("cy")
  padded.contribution.amount = 20
  expect entry_rule("bo", vouched_by("cy"), padded) == "changing an entry takes its vouch away"
  expect entry_rule("bo", vouched_by("cy"), Entry { ..padded, vouch: none }) == ""
}

test "after a day, only an entry's founder can undo its vouch" {
  rule = "after a day, only an entry's founder can undo its vouch"
  expect entry_rule("cy", vouched_by("cy", ago: 23h), bos_hours()) == ""
  expect entry_rule("cy", vouched_by("cy", ago: 24h), bos_hours()) == rule
  expect entry_rule("ada", vouched_by("cy"), each(bos_hours(), vouched_by("ada"))) == rule
}
