// Tells one run of quick clicks or taps from the next. The browser's own count won't do, since it
// starts again when the pointer moves.

const pause_ms = 700.0

// How many runs have begun.
pub var runs = 0

var latest_at: F64? = none

// This goes by when the event happened, so a page that was busy doesn't take that for a pause.
pub fn note(event: PointerEvent) {
  is_same_run = @latest_at is some(at) and event.time_stamp - at < pause_ms
  if not is_same_run { @runs += 1 }
  @latest_at = event.time_stamp
}
