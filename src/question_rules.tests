import ./state { bos_hours, questioned_by, vouched_by }

test "only an answer or a vouch closes a question" {
  asked = questioned_by("cy")
  expect loses_no_question(asked, bos_hours(), :answered("These."))
  expect loses_no_question(asked, vouched_by("ada"), :vouched)
  expect loses_no_question(asked, asked, :changed) and loses_no_question(asked, none, :deleted)
  expect not loses_no_question(asked, bos_hours(), each(Deed.changed, :attached, :detached))
  expect not loses_no_question(asked, questioned_by("ada"), :questioned("Which optics?"))
}
