// One month's exchange rates.
import ./money { Currency }

// What one unit of a currency is worth, in any currency that all of the month's rates share. Only
// the ratio of two rates is ever used.
pub type Price = Decimal(12)
pub type Rate = Price where 0 < it <= 1_000_000

pub data Rates { by_currency: Map<Currency, Rate> }
