import ./samples { second }

test "a cleanup's line splits at its one comma into both counts, however large" (
  removed: Size,
  kept: Size,
) {
  line = event_line(Event { at: second(0), happening: :cleaned(removed, kept) }) else ""
  expect line.split(',').list() is [before, after]
    and before.words().list() is [_, "cleanup", "removed", removed_digits, noun]
    and after.words().list() is ["kept", kept_digits]
    and removed_digits.parse_digits(10) == removed
    and kept_digits.parse_digits(10) == kept
    and noun == if removed == 1 { "reading" } else { "readings" }
}
