// How the reports print a value that may not be known.

pub fn cell<T: Shown>(value: T?) -> Text {
  if value is some(known) { "{known}" } else { "?" }
}
