import tasks
import ./helpers { Office }

test "a list is kept for ten seconds after each page, and not after its last" {
  var office = Office(), marked = Bookmark()
  office.own([])
  office.file("hq", "EUR", [])
  listing = Frozen.of(reports.list_flags(office.books("hq")))

  marked.mark(:flags("long"), listing, has_more: true)
  _ = tasks.sleep(4s)
  marked.mark(:flags("short"), listing, has_more: false)
  expect marked.find(:flags("long")) is not none and marked.find(:flags("short")) is none
  expect marked.time_left() == 6s

  marked.mark(:flags("long"), listing, has_more: true)
  expect marked.time_left() == 10s

  marked.mark(:flags("long"), listing, has_more: false)
  expect marked.find(:flags("long")) is none and marked.time_left() is none
}
