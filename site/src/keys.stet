// The keyboard's shortcuts.
import widgets/shortcuts { Command }
import ./refrain { Refrain }
import ./state

pub type Move = go_on | sing(Refrain) | mute

// This never changes. As a constant, it would stop the proof of app.stet's claims, which can't show
// that a constant's keys are well formed.
pub live commands: List<Command<Move>> = [Command { id: Move.go_on, label: "Go on", keys: "right" }]
  + Refrain.all.map(it => Command { id: Move.sing(it), label: it.title, keys: "{Int(it) + 1}" })
  + [Command { id: Move.mute, label: "Mute", keys: "m" }]

pub fn run(move: Move) {
  match move {
    :go_on => state.go_on()
    :sing(moral) => state.sing(moral)
    :mute => state.toggle_sound()
  }
}
