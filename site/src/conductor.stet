// Keeps time through the score of the current beat.
import ./music
import ./score { Part }
import ./state

const round_time = Duration.from_ms(music.eighths_in_round * music.ms_in_eighth)

live rounds = score.rounds_for(state.show)

// This is the round that's being sung, if any is.
pub var round: Int? = none

// The last round's parts stay here once it's over, so that their words can still be read.
pub live parts: List<Part> = @rounds.get(@round else @rounds.size - 1)?.parts else []

task keep_time {
  restart on state.show.beat, @rounds

  for index in 0..@rounds.size {
    @round = index
    await sleep(round_time)
  }

  @round = none
}
