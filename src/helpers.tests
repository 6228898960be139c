// Helpers for writing feeds and reading reports. None of them calls the program, so the models may
// use them too.

pub const first_lot = "1 lot 7 species=cod grade=A vessel=Tern boxes=10 price=60.00 step=0.25"

pub fn as_feed(lines: [Text]) -> Text { lines.join("\n") + "\n" }

// A feed of these messages, which have commas between them.
pub fn feed_of(messages: Str) -> Text { messages.replace(", ", "\n") + "\n" }

pub fn money(cents: Int) -> Text { "{cents / 100}.{(cents % 100).zero_pad(2)}" }

pub fn known<T: Shown>(is_known: Bool, value: T) -> Text {
  if is_known { "{value}" } else { "?" }
}

// A report's lines, with one space between their words.
pub fn unpadded(report: Str) -> List<Text> {
  report.lines().map(line => line.words().list().join(" "))
}
