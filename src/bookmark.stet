// The long list that a connection is partway through, so that each page needn't work it out again.
// A handle's figures never change, so a list that's kept can't go stale.
import ./listings { AnyListing, Subject }

// A list may take gigabytes, so it isn't kept for a caller that has stopped turning its pages.
const kept_for = 10s

data Kept { subject: Subject, listing: Frozen<AnyListing>, until: MonotonicTime }

pub type Bookmark { kept: Kept? = none }

pub fn Bookmark.new() -> Bookmark { Bookmark {} }

pub fn Bookmark.find(self, subject: Subject) -> Frozen<AnyListing>? {
  if @kept is some(kept) and kept.subject == subject { kept.listing } else { none }
}

// Call this once a page has been shown. A caller may open short lists between a long one's pages.
pub fn Bookmark.mark(edit self, subject: Subject, listing: Frozen<AnyListing>, has_more: Bool) {
  if has_more {
    @kept = Kept { subject, listing, until: Clock.monotonic() + kept_for }
  } else if @find(subject) is not none {
    @clear()
  }
}

// How much longer the list may be kept, or none if there isn't one.
pub fn Bookmark.time_left(self) -> Duration? { (try @kept).until - Clock.monotonic() }

pub fn Bookmark.clear(edit self) { @kept = none }
