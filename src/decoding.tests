// The way from a feed to its notes, for tests that don't run the whole command.
import ./auction
import ./conflict { Conflict }
import ./feed
import ./notes
import ./problem { BadLine }
import ./shortfall { Shortfall }

pub fn notes_of(input: [u8], buyer: Text? = none) -> Text {
  entries = feed.parse(input)
  lots = auction.decode(entries)
  shortfall = Shortfall(entries, lots)
  match buyer {
    some(name) => notes.report_for(lots, name, shortfall)
    none => notes.report(lots, shortfall)
  }
}

// Returns none if the feed is malformed, is in conflict or contradicts itself.
pub fn notes_unless_refused(input: [u8]) -> Text? {
  notes_of(input) catch e {
    match e {
      BadLine(_) | Conflict(_) => return none
      notes.TooMuchMoney(too_much) => fail too_much
    }
  }
}
