// Currencies and amounts.
import messages

pub type Currency = Text where is_currency(it), "must be three capital letters"

// Four places are enough for every currency in ISO 4217.
pub type Money = Decimal(4)
pub type Amount = Money where -100_000_000_000_000 <= it <= 100_000_000_000_000

fn is_currency(text: Str) -> Bool { text.size == 3 and text.bytes.all(byte => byte is 'A'..='Z') }

pub fn places(currency: Currency) -> Size { messages.decimal_places(currency) }

// The smallest amount that the currency has, such as a cent or a yen.
pub fn smallest_unit(currency: Currency) -> Money {
  claim result.units == unit_size(currency)

  Money.units(10.pow(Money.places - places(currency)))
}

// The smallest unit in ten-thousandths, for claims.
pub spec fn unit_size(currency: Currency) -> Int {
  opaque

  claim result > 0

  10.power(max(4 - places(currency), 0))
}
