// What opening a total gives. `T` is the kind of total: a month's or a period's.
import big { Integer }
import ./rounding { Breakdown }

// The ways to open a total.
pub type Split = company | account | owner | month

// One part of a total, before it's rounded.
pub data Part<T: Owned> { total: T, exact: Integer }

// `amounts.parts` has the amount of each of `parts`.
pub data Explanation<T: Owned> { parts: List<T>, amounts: Breakdown }
  where parts.size == amounts.parts.size
