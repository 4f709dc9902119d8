// What a caller may send. A request is one line of JSON, with an `id` that its replies repeat.
import format
import json { Json }
import time { YearMonth }
import ./explanations { Split }
import ./figures { Line }
import ./money { Currency }
import ./names { Name }
import ./ownership { Holding }
import ./rates { Rate }
import ./refusal
import ./tolerance { Tolerance }
import ./questions { Question }

pub type RequestId = Text where 1 <= it.size <= 64

// A revision's number, or 0 for none. As a Decimal it may be sent as text, like a load's other
// numbers.
pub type Whole = Decimal(0)
pub type Replaced = Whole where it >= 0

pub data LoadFigures {
  month: YearMonth,
  company: Name,
  currency: Currency,
  lines: List<Line>,
  replaces: Replaced?,
}

pub data LoadTree { month: YearMonth, companies: List<Holding>, replaces: Replaced? }
pub data LoadRates { month: YearMonth, rates: Map<Currency, Rate>, replaces: Replaced? }
pub data LoadTolerance { percent: Tolerance, replaces: Replaced? }

// If a null `replaces` counted as none, a sender's slip would turn off the check.
pub LoadFigures is Json { null_is_none = false }
pub LoadTree is Json { null_is_none = false }
pub LoadRates is Json { null_is_none = false }
pub LoadTolerance is Json { null_is_none = false }

pub data Expand { handle: Text, by: Split = :company, offset: Size = 0 }
pub data ListFlags { handle: Text, offset: Size = 0 }

pub type Command =
  | figures(LoadFigures)
  | ownership(LoadTree)
  | rates(LoadRates)
  | tolerance(LoadTolerance)
  | report(Question)
  | expand(Expand)
  | flags(ListFlags)

pub Command is Json { tag = :member("op") }

// A connection's first request.
data Credentials { token: Text }
type Greeting = sign_in(Credentials)
Greeting is Json { tag = :member("op") }

data FirstRequest is Json { id: RequestId, greeting: format.Flat<Greeting> }
data Request is Json { id: RequestId, command: format.Flat<Command> }
data Envelope is Json { id: RequestId }

// Returns none if the line isn't a request at all.
pub fn id_of(line: [u8]) -> RequestId? { json.try_decode<Envelope>(try line.utf8())?.id }

// Returns none if the line isn't a request to sign in.
pub fn token_of(line: [u8]) -> Text? {
  request = try json.try_decode<FirstRequest>(try line.utf8())
  match request.greeting.value {
    :sign_in(credentials) => credentials.token
  }
}

// An unknown field is refused, since a misspelled `trade` would count an internal sale.
pub fn parse(line: [u8]) -> Command {
  request = json.decode_strict<Request>(line) catch e { fail refusal.invalid("{e}") }
  request.command.value
}
