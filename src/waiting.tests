import ./helpers { month, Office }

test "a connection can have 5,000 reports waiting, and gets the room back as they're answered" {
  var office = Office(), room = WaitingRoom()
  office.own([])
  query = Query { month, company: "hq", currency: "EUR" }
  for _ in 0..5_000 { room.add(office.state, "1", query, ["hq"]) }
  expect room.add(office.state, "1", query, ["hq"]) fails Refusal { error: :too_many_waiting, .. }
  expect room.take_unblocked(office.state).is_empty()

  office.file("hq", "EUR", [])
  expect room.take_unblocked(office.state).size == 5_000
  room.add(office.state, "1", query, ["hq"])
}
