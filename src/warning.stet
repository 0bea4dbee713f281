// What a run warns of, though it changes none of the statements.
import time { Timestamp }
import ./bill { Name }

// A period that was skipped, and ends before it starts. It may have been meant for the bill's time.
pub data Backward { id: Name, start: Moment, end: Moment } where end < start

pub Backward is Shown {
  fn text(self) -> LogLine {
    (start, end) = (Timestamp.of(@start), Timestamp.of(@end))
    "skipped a period of {@id} that ends before it starts: from {start} to {end}"
  }
}
