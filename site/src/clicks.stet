// Which click counts.
//
//   The button under the text    every other click of a run, as the browser counts them
//   The finale's buttons         no click of a run that began before the finale
//
// A key that presses a button gives a click whose count is 0, and that always counts.

// The second click of a double click doesn't go on. In a longer run every other click counts, so
// that someone who's hurrying never has to stop and wait.
pub fn is_second_click(event: PointerEvent) -> Bool {
  event.click_count > 0 and event.click_count % 2 == 0
}

// The finale needs the page's own count of runs, since the browser's starts again when the pointer
// moves. A pause of this long ends a run.
const pause_ms = 700.0

var runs_begun = 0
var latest_at: F64? = none

// The page calls this whenever a pointer goes down or up, anywhere. It goes by when the event
// happened, so a page that was busy doesn't take that for a pause.
pub fn track(event: PointerEvent) {
  is_same_run = @latest_at is some(at) and event.time_stamp - at < pause_ms
  if not is_same_run { @runs_begun += 1 }
  @latest_at = event.time_stamp
}

// The finale's buttons make one of these as they appear.
pub helper finale_guard() {
  var runs_before = @runs_begun
  var was_hurried = true

  // Whether this click is part of a run that began before the finale.
  pub fn is_hurried(event: PointerEvent) -> Bool {
    if event.click_count == 0 { return false }

    // A screen reader may click with no pointer, and then the page hasn't tracked it.
    track(event)

    // One that the browser counts as a repeat goes with the one before, however slowly it came.
    if event.click_count == 1 { @was_hurried = @runs_begun == @runs_before }
    @was_hurried
  }
}
