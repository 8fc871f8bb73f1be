// Which scene follows from what has been done.
import json { Json }
import ../audience { weight }
import ../scene { Choice, Deed, Scene }
import ./exile
import ./quarrel
import ./reckoning

// A play has this many scenes, unless it ends at the feast.
pub const full_length = 7

// The scenes by name, in the play's order. One that's on a branch `follows` a deed, and shares its
// number with those on the other branches.
pub table Episode | number: Int | follows: Deed? {
  feast           | 1           | none
  wreck           | 2           | none
  keeper          | 3           | none
  knock           | 4           | none
  search          | 5           | :shelter
  offer           | 5           | :turn_away
  apology         | 6           | none
  sentence        | 7           | :betray
  knife           | 7           | :lie
  gate            | 7           | :take_ships
  storm           | 7           | :refuse_ships
}

pub Episode is Json

pub fn scene_after(deeds: [Deed]) -> Scene {
  // Every scene is a real choice, in which a refrain has at most one cue, for one of its sides.
  spec sides = [result.leaning.deed, result.other.deed]
  claim sides[0] != sides[1] and result.cues.all(cue => sides.has(cue.toward))
  claim result.cues.all_distinct(cue => cue.refrain)

  // There's always a refrain that outweighs the character's resolve, if half of the house sings it.
  claim result.cues.any(cue => cue.toward == sides[1] and weight(50, cue.fit) > result.resolve)

  episode_after(deeds).scene(deeds)
}

pub fn episode_after(deeds: [Deed]) -> Episode {
  match deeds.size {
    0 => :feast
    1 => :wreck
    2 => :keeper
    3 => :knock
    4 => if deeds.has(:shelter) { :search } else { :offer }
    5 => :apology
    else => last_episode(deeds)
  }
}

fn last_episode(deeds: [Deed]) -> Episode {
  if deeds.has(:betray) { return :sentence }
  if deeds.has(:lie) { return :knife }
  if deeds.has(:take_ships) { return :gate }
  :storm
}

// The scene as it's played on a night with these deeds.
pub fn Episode.scene(self, deeds: [Deed]) -> Scene {
  (has_sworn, has_knelt) = (deeds.has(:swear), deeds.has(:kneel))
  match self {
    :feast => quarrel.feast()
    :wreck => quarrel.wreck()
    :keeper => quarrel.keeper()
    :knock => exile.knock(deeds.has(:tell_secret), has_sworn)
    :search => exile.search()
    :offer => exile.offer()
    :apology => exile.apology(has_sworn)
    :sentence => reckoning.sentence(has_knelt, has_sworn)
    :knife => reckoning.knife(has_knelt)
    :gate => reckoning.gate(has_knelt)
    :storm => reckoning.storm(has_knelt)
  }
}

const choices: List<Choice> =
  Episode.all.map(it => it.scene([])).flat_map(it => [it.leaning, it.other])

pub fn label_of(deed: Deed) -> Text {
  choices.first_where(it => it.deed == deed)?.label else panic("every deed is in a scene")
}
