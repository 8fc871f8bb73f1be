// Plays the score of the current beat, and keeps time through it.
import ./music
import ./score { Part }
import ./sound/mix
import ./sound/speakers { Speakers }
import ./state

const round_time = Duration.from_ms(music.eighths_in_round * music.ms_in_eighth)

live rounds = score.rounds_for(state.show)

// This is the round that's being sung, if any is.
pub var round: Int? = none

// The last round's parts stay here once it's over, so that their words can still be read.
pub live parts: List<Part> = @rounds.get(@round else @rounds.size - 1)?.parts else []

// Counting the requests to hear it again is what restarts the score, and its surtitles.
pub var repeats = 0

pub fn sing_again() { @repeats += 1 }

task keep_time {
  restart on state.show.beat, @rounds, @repeats

  Speakers.play(mix.sounds_for(state.show))
  for index in 0..@rounds.size {
    @round = index
    await sleep(round_time)
  }

  @round = none
}

task follow_mute {
  restart on state.is_muted

  Speakers.set_muted(state.is_muted)
}
