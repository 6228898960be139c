// What a command says on standard error about output that it does print.
import ./gap { Gap }
import ./message { Number, Span }

pub type Warning =
  | begins_late(first: Number)
  | lost(Span, Gap)
  | lost_take(sale: Number)
  | no_end(last: Number)
  | skipped_range(Span)
  | missing_fields(List<Text>)

pub fn gap_warnings(gaps: [(Span, Gap)]) -> List<Warning> {
  gaps.map(((span, gap)) => :lost(span, gap))
}

pub fn Warning.text(self) -> Text {
  match self {
    :begins_late(first) => "the feed begins at message {first}, so earlier lots aren't shown"
    :lost(span, gap) => {
      loss = if span.size() == 1 { "message {span} was lost" } else { "messages {span} were lost" }
      if gap.may_hold_whole_sale() { "{loss}, so whole sales may be missing" } else { loss }
    }
    :lost_take(sale) => "the feed ends before the take for sale {sale}"
    :no_end(last) => "the feed has no end, so messages after {last} may be missing"
    :skipped_range(span) =>
      "messages {span} are one range of ticks, so the catch-up ends before them"
    :missing_fields(fields) => "the catch-up's lot leaves out what isn't known: {fields.join(", ")}"
  }
}

// Whether the output lacks something from the stretch of the auction that it covers. A feed may
// begin late, as a catch-up does, or stop short of its end, as in mid-morning, and lack nothing.
pub fn Warning.means_incomplete(self) -> Bool {
  match self {
    :begins_late(_) | :no_end(_) => false
    :lost(_, _) | :lost_take(_) | :skipped_range(_) | :missing_fields(_) => true
  }
}
