// Short ways to write the data that tests need. Times are hours from the start of December 2026.
import ./bill { Amount, Charge, Name }

pub fn hour(number: Int) -> Moment { Moment.from_seconds(1_796_083_200) + 1h * number }

pub fn charge(id: Name, resource: Name?, amount: Amount, start: Int = 0, end: Int = 10) -> Charge {
  Charge { id, resource, start: hour(start), end: hour(end), amount }
}
