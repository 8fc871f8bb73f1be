// Which leanings and cues an earlier deed changes.
import json { Json }
import ../refrain { Refrain }
import ../scene { Deed, Scene }
import ./plot { Episode }

// The nights on which a leaning or a cue is the same. They're those with this `deed`.
pub table Version | deed: Deed?  | condition: Str {
  always          | none         | ""
  sworn           | :swear       | "if Theron has sworn to kill Lykos"
  not_sworn       | :banish      | "if Theron hasn't sworn to kill Lykos"
  told            | :tell_secret | "if Ione has been told"
  not_told        | :keep_secret | "if Ione hasn't been told"
  knelt           | :kneel       | "if Theron has knelt"
  not_knelt       | :stay_silent | "if Theron hasn't knelt"
}

pub Version is Json

pub fn of_leaning(episode: Episode, deeds: [Deed]) -> Version {
  match episode {
    :knock => whether_told(deeds)
    :sentence | :knife | :gate | :storm => if deeds.has(:kneel) { :knelt } else { :not_knelt }
    else => :always
  }
}

pub fn of_cue(episode: Episode, refrain: Refrain, deeds: [Deed]) -> Version {
  match (episode, refrain) {
    (:knock, :blood) => whether_told(deeds)
    (:knock | :apology | :sentence, :oath) => if deeds.has(:swear) { :sworn } else { :not_sworn }
    else => :always
  }
}

fn whether_told(deeds: [Deed]) -> Version {
  if deeds.has(:tell_secret) { :told } else { :not_told }
}

// A scene in which to look up this version of a leaning or a cue.
pub fn Version.scene(self, episode: Episode) -> Scene {
  if @deed is some(deed) { episode.scene([deed]) } else { episode.scene([]) }
}

// No version is missing above. Whatever else has been done, a leaning is as its version has it.
pub proof fn version_settles_leaning(episode: Episode, deeds: [Deed]) {
  spec played = episode.scene(deeds)
  spec noted = of_leaning(episode, deeds).scene(episode)
  claim noted.leaning == played.leaning and noted.resolve == played.resolve
}

// And so is a refrain's fit, its side and its line.
pub proof fn version_settles_cue(episode: Episode, refrain: Refrain, deeds: [Deed]) {
  spec noted = of_cue(episode, refrain, deeds).scene(episode)
  claim noted.cue_for(refrain) == episode.scene(deeds).cue_for(refrain)
}
