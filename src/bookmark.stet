// The long list that a connection is partway through, so that each page needn't work it out again.
// A handle's figures never change, so a list that's kept can't go stale.
import ./explanations { Split }
import ./reports { Listing }

// A list may take gigabytes, so it isn't kept for a caller that has stopped turning its pages.
const kept_for = 10s

// Names a list: a total's parts, or the flags of its report.
pub type Subject = parts(handle: Text, by: Split) | flags(handle: Text)

data Kept { subject: Subject, listing: Frozen<Listing>, until: MonotonicTime }

pub type Bookmark { kept: Kept? = none }

pub fn Bookmark.new() -> Bookmark { Bookmark {} }

pub fn Bookmark.find(self, subject: Subject) -> Frozen<Listing>? {
  if @kept is some(kept) and kept.subject == subject { kept.listing } else { none }
}

// Call this once a page has been shown. A caller may open short lists between a long one's pages.
pub fn Bookmark.mark(edit self, subject: Subject, listing: Frozen<Listing>, has_more: Bool) {
  if has_more {
    @kept = Kept { subject, listing, until: Clock.monotonic() + kept_for }
  } else if @find(subject) is not none {
    @clear()
  }
}

// How much longer the list may be kept, or none if there isn't one.
pub fn Bookmark.time_left(self) -> Duration? { (try @kept).until - Clock.monotonic() }

pub fn Bookmark.clear(edit self) { @kept = none }
