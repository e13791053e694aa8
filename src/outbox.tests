test "any number of the same reply takes the room of one" {
  var outbox = Outbox()
  for _ in 0..200_000 { outbox.add_reply("\{\"type\":\"ok\"}\n") }
  expect outbox.has_room_for_reply()
}

test "a megabyte of different replies leaves no room, until some are sent" {
  var outbox = Outbox()
  for i in 0..1_024 {
    expect outbox.has_room_for_reply()
    outbox.add_reply(i.zero_pad(1_024))
  }

  expect not outbox.has_room_for_reply()
  outbox.unpack_replies()
  expect outbox.has_room_for_reply()
}
