// The keyboard's shortcuts.
import browser
import widgets/shortcuts { Command }
import ./refrain { Refrain }
import ./state

pub type Move = go_on | sing(Refrain) | open_book | mute

// This never changes. As a constant, it would stop the proof of app.stet's claims, which can't show
// that a constant's keys are well formed.
pub live commands: List<Command<Move>> = [Command { id: Move.go_on, label: "Go on", keys: "right" }]
  + Refrain.all.map(it => Command { id: Move.sing(it), label: it.title, keys: "{Int(it) + 1}" })
  + [Command { id: Move.open_book, label: "Prompt book", keys: "b" }]
  + [Command { id: Move.mute, label: "Mute", keys: "m" }]

pub fn run(move: Move) {
  match move {
    :go_on => state.go_on()
    :sing(moral) => state.sing(moral)
    :open_book => state.open_book()
    :mute => state.toggle_sound()
  }
}

// Whether the browser's own event is a fresh press of the key that mutes.
pub fn is_mute(event: KeyboardEvent) -> Bool {
  pressed = shortcuts.keys_of(KeyEvent {
    key: event.key,
    shift: event.shift_key,
    ctrl: event.ctrl_key,
    alt: event.alt_key,
    meta: event.meta_key,
    code: event.code,
  })

  not event.repeat and @commands.any(it => it.id is :mute and it.keys == pressed)
}
