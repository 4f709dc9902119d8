// Works out the list that a handle leads to, whether that's a month's handle or a period's.
import ./books { Books }
import ./handles
import ./period_handles
import ./periods { Period }
import ./refusal
import ./replies { Reply }
import ./reports { Listing, Topic }
import ./state { State }
import ./threads { compute }

// Names a list.
pub data Subject { handle: Text, topic: Topic }

pub type AnyListing = of_month(Listing<Books>) | of_period(Listing<Period>)

pub fn open(saved: State, subject: Subject) -> Frozen<AnyListing> {
  Subject { handle, topic } = subject
  if period_handles.is_for_a_period(handle) {
    (period, total) = compute(() => period_handles.open(saved, handle))
    return compute(() => Frozen.of(AnyListing.of_period(reports.list(period, total, topic))))
  }

  if topic is :parts(:month) {
    fail refusal.invalid(`"by": must be company, account or owner`)
  }

  (gathered, total) = handles.open(saved, handle)
  compute(() => Frozen.of(AnyListing.of_month(reports.list(gathered, total, topic))))
}

pub fn AnyListing.page_at(self, offset: Size) -> Reply {
  match self {
    :of_month(listing) => listing.page_at(offset)
    :of_period(listing) => listing.page_at(offset)
  }
}
