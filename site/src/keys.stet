// Which key works where.
//
//   In the play                        every shortcut
//   In the help or the endings         B and M
//   In the prompt book                 M
//   In "Send this audience home?"      none
//
// A dialog keeps its keys from the play, so each exception has a listener of its own below.
import browser
import widgets/shortcuts { Command }
import ./refrain { Refrain }
import ./state
import ./stored

pub type Move = go_on | sing(Refrain) | open_book | mute

// This never changes. As a constant, it would stop the proof of app.stet's claims, which can't show
// that a constant's keys are well formed.
pub live commands: List<Command<Move>> = [Command { id: Move.go_on, label: "Go on", keys: "right" }]
  + Refrain.all.map(it => Command { id: Move.sing(it), label: it.title, keys: "{Int(it) + 1}" })
  + [Command { id: Move.open_book, label: "Prompt book", keys: "b" }]
  + [Command { id: Move.mute, label: "Mute", keys: "m" }]

var listener = shortcuts.Listener()

fn move_for(event: KeyEvent) -> Move? { @listener.press(event, @commands) }

pub fn press_in_play(event: KeyEvent) {
  move = move_for(event) else return

  // A key that's held down counts once.
  if event.repeat { return }
  match move {
    :go_on => state.go_on()
    :sing(moral) => state.sing(moral)
    :open_book => state.open_book()
    :mute => stored.toggle_sound()
  }
}

pub fn press_in_leaflet(event: KeyEvent) {
  // Keep this a pattern, and don't compare by `!=` or `==`. Stet's page build once took every move
  // to be equal to `some(:open_book)`, so that any shortcut opened the book.
  if move_for(event) is some(:open_book) { state.open_book() }
}

// This listens to the whole window, since a dialog's own handler misses keys once the focus has
// left the dialog.
task listen_for_mute {
  run while state.leaflet is not none or state.is_book_open

  window.on_keydown(
    event => if move_for(as_key_event(event)) is some(:mute) and not event.repeat {
      stored.toggle_sound()
    },
    capture: true,
  )
  await sleep(forever)
}

fn as_key_event(event: KeyboardEvent) -> KeyEvent {
  KeyEvent {
    key: event.key,
    shift: event.shift_key,
    ctrl: event.ctrl_key,
    alt: event.alt_key,
    meta: event.meta_key,
    code: event.code,
  }
}
