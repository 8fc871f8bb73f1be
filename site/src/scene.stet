// What a scene is made of. The scenes themselves are in script/.
import ./refrain { Refrain }

pub table Person | title: Str | role: Str {
  theron         | "Theron"   | "king of Kyra"
  lykos          | "Lykos"    | "his brother, a helmsman"
  ione           | "Ione"     | "the king's daughter"
  melitta        | "Melitta"  | "keeper of the harbor lamp"
  damaris        | "Damaris"  | "a queen across the water"
}

// Everything that anyone can decide to do. They come in pairs, one pair to a scene.
pub type Deed =
  | take_oil
  | spare_oil
  | swear
  | banish
  | keep_secret
  | tell_secret
  | shelter
  | turn_away
  | lie
  | betray
  | take_ships
  | refuse_ships
  | kneel
  | stay_silent
  | execute
  | pardon
  | strike
  | spare
  | open_gate
  | bar_gate
  | row_out
  | stay_ashore

// `moral` is the refrain that suits the outcome best.
pub data Choice { deed: Deed, label: Text, outcome: Text, moral: Refrain }

// How much a scene looks like the kind of thing that a refrain is about.
pub table Fit | strength: Int | label: Str {
  loose       | 1             | "loosely"
  fair        | 2             | "fairly well"
  perfect     | 3             | "perfectly"
}

// The audience only sees that a refrain fits. What it's taken to mean is up to the character who
// hears it, whose `thought` leads `toward` one of the scene's two deeds.
pub data Cue { refrain: Refrain, fit: Fit, toward: Deed, thought: Text }

pub data Speech { speaker: Person, words: Text }

// The decider makes the `leaning` choice, unless the singing outweighs their `resolve`.
pub data Scene {
  title: Text,
  omen: Text,
  setting: Text,
  speeches: List<Speech>,
  decider: Person,
  leaning: Choice,
  other: Choice,
  resolve: u8,
  cues: List<Cue>,
}

// This is none if the refrain doesn't fit the scene.
pub fn Scene.cue_for(self, refrain: Refrain) -> Cue? {
  @cues.first_where(it => it.refrain == refrain)
}

pub fn says(speaker: Person, words: Str) -> Speech { Speech { speaker, words } }

pub fn cue(refrain: Refrain, fit: Fit, toward: Deed, thought: Str) -> Cue {
  Cue { refrain, fit, toward, thought }
}
