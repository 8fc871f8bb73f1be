// A yes or a no that the browser keeps under a key of its own. So saving it can't get in the way of
// saving anything else, in any tab.
import storage

pub helper choice(key: Str, default: Bool) {
  live kept = storage.slot(key, false)

  // A slot that has failed to save stops hearing other tabs, so this one listens for it.
  live heard = storage.slot(key, false, on.outside_change: take_newer())

  pub live value = @kept.found else default

  pub fn set(is_on: Bool) { @kept.set(is_on) }

  // Saves a choice that there was no room for.
  pub fn retry() {
    if @kept.has_failed { @kept.set(@kept.value) }
  }

  fn take_newer() {
    if @kept.has_failed and @heard.found is some(newer) { @kept.set(newer) }
  }
}
