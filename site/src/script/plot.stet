// Which scene follows from what has been done.
import ../audience { weight }
import ../scene { Deed, Scene }
import ./exile
import ./quarrel
import ./reckoning

// A play has this many scenes, unless it ends at the feast.
pub const full_length = 7

pub fn scene_after(deeds: [Deed]) -> Scene {
  // Every scene is a real choice, in which a refrain has at most one cue, for one of its sides.
  spec sides = [result.leaning.deed, result.other.deed]
  claim sides[0] != sides[1] and result.cues.all(cue => sides.has(cue.toward))
  claim result.cues.all_distinct(cue => cue.refrain)

  // There's always a refrain that outweighs the character's resolve, if half of the house sings it.
  claim result.cues.any(cue => cue.toward == sides[1] and weight(50, cue.fit) > result.resolve)

  has_sworn = deeds.has(:swear)
  match deeds.size {
    0 => quarrel.feast()
    1 => quarrel.wreck()
    2 => quarrel.keeper()
    3 => exile.knock(deeds.has(:tell_secret), has_sworn)
    4 => if deeds.has(:shelter) { exile.search() } else { exile.offer() }
    5 => exile.apology(has_sworn)
    else => last_scene(deeds)
  }
}

fn last_scene(deeds: [Deed]) -> Scene {
  has_knelt = deeds.has(:kneel)
  if deeds.has(:betray) { return reckoning.sentence(has_knelt, deeds.has(:swear)) }
  if deeds.has(:lie) { return reckoning.knife(has_knelt) }
  if deeds.has(:take_ships) { return reckoning.gate(has_knelt) }
  reckoning.storm(has_knelt)
}
