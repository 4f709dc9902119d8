import ./helpers { month, nth_month, Office, question }
import ./names { Name }

test "a connection can have 5,000 reports waiting, and gets the room back as they're answered" {
  var office = Office(), room = WaitingRoom()
  office.own([])
  asked = Question { month, company: "hq", currency: "EUR" }
  hq = CompanyMonth { month, company: "hq" }
  for _ in 0..5_000 { room.add(office.state, "1", asked, [hq]) }
  expect room.add(office.state, "1", asked, [hq]) fails Refusal { error: :too_many_waiting, .. }
  expect room.take_unblocked(office.state).is_empty()

  office.file("hq", "EUR", [])
  expect room.take_unblocked(office.state).size == 5_000
  room.add(office.state, "1", asked, [hq])
}

test "a period is tried again when its blocker sends figures, or any of its months gets a tree" {
  var office = Office(), room = WaitingRoom()
  for at in reverse 0..4 {
    office.turn_to(at)
    office.own([])
  }

  blocker = CompanyMonth { month: nth_month(1), company: "hq" }
  room.add(office.state, "two", question(2), [blocker])
  room.add(office.state, "three", question(3), [blocker])
  office.file("hq", "EUR", [])
  office.turn_to(3)
  office.own([("us", "hq", 80)])
  expect room.take_unblocked(office.state).is_empty()

  office.turn_to(2)
  office.own([("us", "hq", 80)])
  expect room.take_unblocked(office.state).map(waiter => waiter.id) == ["three"]

  office.turn_to(1)
  office.file("hq", "EUR", [])
  expect room.take_unblocked(office.state).map(waiter => waiter.id) == ["two"]
}

test "the blockers are up to eight different ones of the missing, with both ends among them" {
  size = each(1..40)
  blockers = blockers_among(List.filled_by(size, at => at))
  expect Set.of(blockers).size == min(size, 8)
  expect blockers.min() == 0 and blockers.max() == size - 1
}

test "a report isn't tried again until all of its blockers have sent figures" {
  (first, second) = each((Name("hq"), Name("us")), (Name("us"), Name("hq")))
  var office = Office(), room = WaitingRoom()
  office.own([("us", "hq", 80)])
  blockers = [CompanyMonth { month, company: "hq" }, CompanyMonth { month, company: "us" }]
  room.add(office.state, "1", question(1), blockers)

  office.file(first, "EUR", [])
  expect not room.has_unblocked(office.state) and room.take_unblocked(office.state).is_empty()
  office.file(second, "EUR", [])
  expect room.has_unblocked(office.state) and room.take_unblocked(office.state).size == 1
}
