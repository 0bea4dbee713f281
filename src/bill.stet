// The provider's bill, and the checks that its pages have to pass before it's divided.
import json { Json }
import unicode
import ./money { Money }

// Any team's total has to fit in a Money, and this is about the most that one holds.
const max_amount: Money = 90_000_000_000_000_000

pub type Amount = Money where -max_amount <= it <= max_amount
pub type Name = Text where not it.is_empty(), "can't be empty"

// A name that's only white space counts as empty. `is_blank` would take in zero-width characters.
pub type Team = Text where not unicode.trim(it).is_empty(), "can't be empty"

// One line of the bill. It runs from `start` up to `end`, which are equal for a one-time charge. A
// credit has a negative amount.
pub data Charge {
  id: Name,
  resource: Name? = none,
  description: Text? = none,
  start: Moment,
  end: Moment,
  amount: Amount,
} where start <= end

// A charge as the provider writes it, where an empty `resource` means none.
pub data SentCharge {
  id: Name,
  resource: Text? = none,
  description: Text? = none,
  start: Moment,
  end: Moment,
  amount: Amount,
} where start <= end, "ends before it starts"

pub SentCharge is Json

pub Charge is StandIn {
  fn stand_in(self) -> SentCharge {
    Charge { id, resource, description, start, end, amount } = self
    SentCharge { id, resource, description, start, end, amount }
  }

  fn from_stand_in(take sent: SentCharge) -> Charge? {
    SentCharge { id, resource, description, start, end, amount } = take sent
    Charge { id, resource: unless_empty(resource), description, start, end, amount }
  }
}

// Both services may write "" for a name that they leave out.
pub fn unless_empty(take sent: Text?) -> Name? { Name.of(try sent) }

// Every moment from `first` to `last`, including both.
pub data Span { first: Moment, last: Moment }

// Returns the bill's time. It runs from the earliest start up to the latest end, and only includes
// that end if a one-time charge falls on it.
pub fn time_of(charges: [Charge]) -> Span? {
  claim (result is none) == charges.is_empty()
  claim if result is some(time) {
    every at: Moment {
      (time.first <= at <= time.last)
        == ((any charge in charges { charge.start <= at })
          and any charge in charges { at < charge.end or at <= charge.start })
    }
  }

  first = try charges.map(charge => charge.start).min()
  last = try charges.map(charge => max(charge.start, charge.end - 1us)).max()
  Span { first, last }
}

// What the provider says of a whole bill. Each time that it's reissued, it gets a new revision.
pub data Header is Json { revision: Name, currency: Name, total: Amount }

// `next` is the cursor for the following page, if there is one.
pub data Page { revision: Name, charges: List<Charge>, next: Name? = none }

pub data SentPage is Json { revision: Name, charges: List<Charge>, next: Text? = none }

pub Page is StandIn {
  fn stand_in(self) -> SentPage {
    SentPage { revision: @revision, charges: @charges, next: @next }
  }

  fn from_stand_in(take sent: SentPage) -> Page? {
    Page { revision: sent.revision, charges: sent.charges, next: unless_empty(sent.next) }
  }
}

pub type Bill { pub readonly header: Header, pub readonly charges: List<Charge> }
  claim @charges.sum(charge => charge.amount.units) == @header.total.units
  claim @charges.all_distinct(charge => charge.id)

pub type Flaw = mixed_revisions | repeated_charge(Text) | too_large | wrong_total(Money, Money)

pub Flaw is Shown {
  fn text(self) -> LogLine {
    match self {
      :mixed_revisions => "its pages come from different revisions"
      :repeated_charge(id) => "it lists the charge {id} twice"
      :too_large => "its charges and credits come to more than {max_amount}"
      :wrong_total(sum, total) => "its lines add up to {sum}, but its total is {total}"
    }
  }
}

// Joins the pages into a bill, or fails if they aren't the whole of the bill that `header`
// describes.
pub fn assemble(take header: Header, pages: [Page]) -> Bill {
  claim if succeeds {
    every page in pages { page.revision == result.header.revision }
  }

  claim if succeeds { result.header == old header }
  claim if succeeds { result.charges == pages.flat_map(page => page.charges) }

  if pages.any(page => page.revision != header.revision) { fail Flaw.mixed_revisions }
  charges = pages.flat_map(page => page.charges)
  if repeated_id(charges) is some(id) { fail Flaw.repeated_charge(id) }
  if is_too_large(charges) { fail Flaw.too_large }

  sum = charges.sum(charge => Money(charge.amount))
  if sum != header.total { fail Flaw.wrong_total(sum, header.total) }
  Bill { header, charges }
}

fn repeated_id(charges: [Charge]) -> Text? {
  claim (result is none) == charges.all_distinct(charge => charge.id)

  var seen = Set<Str>()
  for charge in charges {
    if not seen.add(charge.id) { return charge.id }
  }

  none
}

// Credits count as charges here, since one team might get all the charges and another the credits.
fn is_too_large(charges: [Charge]) -> Bool {
  charges.sum(charge => i128(charge.amount.units.abs())) > max_amount.units
}
