import tasks
import ./helpers { Office }
import ./reports
import ./totals

test "a list is kept for ten seconds after each page, and not after its last" {
  var office = Office(), marked = Bookmark()
  office.own([])
  office.file("hq", "EUR", [])
  flags = reports.list(Frozen.of(office.books("hq")), totals.result_of_group, :flags)
  listing = Frozen.of(AnyListing.of_month(flags))
  long = Subject { handle: "long", topic: :flags }
  short = Subject { handle: "short", topic: :flags }

  marked.mark(long, listing, has_more: true)
  _ = tasks.sleep(4s)
  marked.mark(short, listing, has_more: false)
  expect marked.find(long) is not none and marked.find(short) is none
  expect marked.time_left() == 6s

  marked.mark(long, listing, has_more: true)
  expect marked.time_left() == 10s

  marked.mark(long, listing, has_more: false)
  expect marked.find(long) is none and marked.time_left() is none
}
