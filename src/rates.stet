// One month's exchange rates.
import ./money { Currency }

// What one unit of a currency is worth, in any currency that all of the month's rates share. Only
// the ratio of two rates is ever used.
pub type Price = Decimal(12)
pub type Rate = Price where 0 < it <= 1_000_000

pub data Rates { by_currency: Map<Currency, Rate> }

pub data SavedRates { by_currency: Map<Currency, Rate> }

// As with Figures, rates mustn't take more memory for having been read from disk.
pub Rates is StandIn {
  fn stand_in(self) -> SavedRates { SavedRates { by_currency: @by_currency } }

  fn from_stand_in(take saved: SavedRates) -> Rates? {
    saved.by_currency.shrink_to_fit()
    Rates { by_currency: take saved.by_currency }
  }
}
