// Who sings what at each beat. The sound, the surtitles and the crowd all follow this one score.
import ./audience { Audience, Voices }
import ./refrain { Refrain }
import ./show { Show }

pub type Singers = chorus | audience(Voices)

// A part has only the refrain's name, so it can't have words or a melody of its own.
pub data Part { refrain: Refrain, singers: Singers }

// The parts of a round are sung together, and the rounds one after another.
pub data Round { parts: List<Part> }

pub fn rounds_for(show: Show) -> List<Round> {
  // Whatever is heard has been taught, which the chorus does by singing it.
  claim every round in result {
    every part in round.parts { show.night.audience.lessons.has(part.refrain) }
  }

  // What's heard before a decision is just the songs that it's made from.
  claim if show.beat == :songs and not show.act().songs.is_empty() {
    result.size == 1
      and result[0].parts.map(part => part.refrain)
        == show.act().songs.map(song => song.cue.refrain)
  }

  claim if show.beat is :lobby | :opening { result.is_empty() }
  claim if show.beat == :finale { result == finale(show.night.audience) }

  if show.beat == :finale { return finale(show.night.audience) }
  parts = parts_in_scene(show)
  if parts.is_empty() { [] } else { [Round { parts }] }
}

fn parts_in_scene(show: Show) -> List<Part> {
  act = show.act()
  match show.beat {
    :songs => act.songs.map(song => house_part(act.audience, song.cue.refrain))
    :decision if act.late_song is some(refrain) => [house_part(act.audience, refrain)]
    :moral if show.moral() is some(refrain) => [Part { refrain, singers: :chorus }]
    else => []
  }
}

fn house_part(audience: Audience, refrain: Refrain) -> Part {
  Part { refrain, singers: :audience(audience.voices(refrain)) }
}

// Each round adds a refrain, from the faintest to the best known, until they're all being sung.
pub fn finale(audience: Audience) -> List<Round> {
  claim result.size == audience.survivors().size
  claim every i, round in result { round.parts.size == i + 1 }
  claim every round in result {
    every part in round.parts { audience.voices(part.refrain) > 0 }
  }

  claim every refrain: Refrain {
    audience.voices(refrain) == 0
      or result[result.size - 1].parts.has(house_part(audience, refrain))
  }

  order = audience.survivors().sorted_by(refrain => audience.voices(refrain))
  parts = order.map(refrain => house_part(audience, refrain))
  List.filled_by(parts.size, i => Round { parts: parts[..i + 1] })
}
