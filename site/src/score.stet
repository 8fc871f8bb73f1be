// Who sings what at each beat. The sound, the surtitles and the crowd all follow this one score.
import ./audience { Audience, Voices }
import ./refrain { Refrain }
import ./show { Show }

pub type Singers = chorus | audience(Voices)

// A part has only the refrain's name, so it can't have words or a melody of its own.
pub data Part { refrain: Refrain, singers: Singers }

// The parts of a round are sung together, and the rounds one after another.
pub data Round { parts: List<Part> }

pub fn rounds_for(show: Show) -> List<Round> {
  // Whatever is heard has been taught, which the chorus does by singing it.
  claim every round in result {
    every part in round.parts { show.night.audience.lessons.has(part.refrain) }
  }

  // The chorus sings only at the moral, and the audience only what some of it still knows.
  claim every round in result {
    every part in round.parts {
      match part.singers {
        :chorus => show.beat == :moral
        :audience(voices) => show.beat != :moral and voices > 0
      }
    }
  }

  // What's heard before a decision is just the songs that it's made from, with all of their voices.
  claim if show.beat == :songs {
    result.size == 1
      and result[0].parts == show.act().songs
        .map(song => Part { refrain: song.cue.refrain, singers: :audience(song.voices) })
  }

  claim if show.beat == :decision {
    if show.act().late_song is some(refrain) {
      is_solo(result, Part { refrain, singers: :audience(show.act().audience.voices(refrain)) })
    } else {
      result.is_empty()
    }
  }

  // The chorus sings the moral that was just chosen, and nothing else.
  claim if show.beat == :moral {
    is_solo(result, Part {
      refrain: show.night.morals[show.night.morals.size - 1],
      singers: :chorus,
    })
  }

  claim result.size <= 6
  claim if show.beat is :lobby | :opening { result.is_empty() }
  claim if show.beat == :finale { result == finale(show.night.audience) }

  // The finale is never silent, since the last moral always survives.
  claim if show.beat == :finale {
    spec moral = show.night.morals[show.night.morals.size - 1]
    result.size > 0 and result[result.size - 1].parts.any(part => part.refrain == moral)
  }

  if show.beat == :finale { return finale(show.night.audience) }
  parts = parts_in_scene(show)
  if parts.is_empty() { [] } else { [Round { parts }] }
}

spec fn is_solo(rounds: [Round], part: Part) -> Bool {
  rounds.size == 1 and rounds[0].parts == [part]
}

fn parts_in_scene(show: Show) -> List<Part> {
  act = show.act()
  match show.beat {
    :songs => act.songs.map(song => house_part(act.audience, song.cue.refrain))
    :decision if act.late_song is some(refrain) => [house_part(act.audience, refrain)]
    :moral if show.moral() is some(refrain) => [Part { refrain, singers: :chorus }]
    else => []
  }
}

fn house_part(audience: Audience, refrain: Refrain) -> Part {
  Part { refrain, singers: :audience(audience.voices(refrain)) }
}

// Each round adds a refrain, from the faintest to the best known, until they're all being sung.
pub fn finale(audience: Audience) -> List<Round> {
  claim result.size == audience.survivors().size
  claim every i, round in result { round.parts.size == i + 1 }
  claim every round in result {
    every part in round.parts {
      audience.voices(part.refrain) > 0 and part.singers == :audience(audience.voices(part.refrain))
    }
  }

  // No round holds a refrain twice, and one that has come in stays until the end.
  claim every round in result { round.parts.all_distinct(part => part.refrain) }
  claim every i in 1..result.size { result[i].parts[..i] == result[i - 1].parts }

  // The one that comes in is at least as well known as the one before it.
  claim every i in 1..result.size {
    audience.voices(result[i].parts[i - 1].refrain) <= audience.voices(result[i].parts[i].refrain)
  }

  claim every refrain: Refrain {
    audience.voices(refrain) == 0
      or result[result.size - 1].parts.any(part => part.refrain == refrain)
  }

  order = audience.survivors().sorted_by(refrain => audience.voices(refrain))
  parts = order.map(refrain => house_part(audience, refrain))
  List.filled_by(parts.size, i => Round { parts: parts[..i + 1] })
}
