fn with_first_sent() -> Handover {
  var handover = Handover()
  handover.ask_for(none)
  expect not handover.is_sent()
  handover.note_reply(1, true)
  handover
}

test "a scene that's been sent hasn't sounded until a later reply says so" {
  var handover = with_first_sent()
  handover.note_reply(1, false)
  expect handover.is_sent() and not handover.is_done() and not handover.is_decided(1)
  handover.note_reply(1, true)
  expect handover.is_done() and handover.is_decided(1) and handover.sounded_last(1)
}

test "a scene that's replaced counts just if it had sounded by then" {
  var handover = with_first_sent()
  handover.ask_for(none)
  expect not handover.is_decided(1)
  had_sounded = each(true, false)
  handover.note_reply(2, had_sounded)
  expect handover.is_decided(1) and handover.sounded_last(1) == had_sounded
  expect not handover.is_decided(2)
}

test "a scene that's replaced before it's sent never sounds" {
  var handover = with_first_sent()
  for _ in 0..2 { handover.ask_for(none) }
  handover.note_reply(3, true)
  expect handover.is_decided(2) and not handover.sounded_last(2)
}
