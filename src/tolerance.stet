// How large a gap is accepted between a trade's sides, if they're booked in different currencies.
import ./ownership { Percent }

// A percentage of the larger side.
pub type Tolerance = Percent where 0 <= it <= 10
