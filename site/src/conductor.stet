// Plays the score of the current beat, or a song from the prompt book, and keeps time through it.
import browser
import ./music
import ./refrain { Refrain }
import ./score { Part }
import ./script/plot { Episode }
import ./script/versions { Version }
import ./sound/mix
import ./sound/speakers { Speakers }
import ./sound/web_audio
import ./state
import ./stored

const round_time = Duration.from_ms(music.eighths_in_round * music.ms_in_eighth)

live rounds = score.rounds_for(state.show)

// One of the lines in the prompt book.
pub data Line { episode: Episode, refrain: Refrain, version: Version }

// The play and the book take turns at the speakers. The lyre rings on after a line's song, so it's
// still the book's turn then.
type Turn = round(Int) | after_rounds | line(Line) | after_line

var turn = Turn.after_rounds

// This is the round that's being sung, if any is.
pub live round: Int? = if @turn is :round(index) { index } else { none }

// This is the line whose song is being sung, if any is.
pub live line: Line? = if @turn is :line(sung) { sung } else { none }

// The last round's parts stay here once it's over, so that their words can still be read.
pub live parts: List<Part> = @rounds.get(@round else @rounds.size - 1)?.parts else []

// Counting the requests to hear it again is what restarts the score, and its surtitles.
pub var repeats = 0

pub fn sing_again() { @repeats += 1 }

task keep_time {
  restart on state.show.beat, @rounds, @repeats

  claim before Speakers.play(sounds) {
    any mix.sounds_for(_) returned made { identical(made, sounds) }
  }

  Speakers.play(mix.sounds_for(state.show))
  count_rounds()
}

action count_rounds() {
  restart if running

  for index in 0..@rounds.size {
    @turn = :round(index)
    await sleep(round_time)
  }

  @turn = :after_rounds
}

// Whether anyone in this tab's audience could sing the line's song.
pub fn is_known(line: Line) -> Bool { state.show.night.audience.voices(line.refrain) > 0 }

// The play comes first, and the house sings only what it knows.
pub fn can_be_heard(line: Line) -> Bool { @round is none and is_known(line) }

pub fn sing_line(line: Line) {
  // It never cuts the play's song short, or starts while the book is closed or nobody knows it.
  spec is_free = old @turn is not :round(_)
    and old state.is_book_open
    and old state.show.night.audience.voices(line.refrain) >= 1
  claim Speakers.play.calls.size == if is_free { 1 } else { 0 }
  claim @turn == if is_free { Turn.line(line) } else { old @turn }
  claim before Speakers.play(sounds) {
    any mix.sounds_from_book(refrain) returned made {
      refrain == line.refrain and identical(made, sounds)
    }
  }

  if not state.is_book_open or not can_be_heard(line) { return }
  Speakers.play(mix.sounds_from_book(line.refrain))
  @turn = :line(line)
}

// Fades out the book's song, and leaves the play's sounds alone.
pub fn stop_line() {
  spec is_books_turn = old @turn is :line(_) | :after_line
  claim Speakers.play.calls.size == if is_books_turn { 1 } else { 0 }
  claim @turn == if is_books_turn { Turn.after_rounds } else { old @turn }
  claim before Speakers.play(sounds) { sounds.is_empty() }

  if @turn is not :line(_) | :after_line { return }
  Speakers.play([])
  @turn = :after_rounds
}

task time_line {
  run while @line is not none
  restart on @line

  await sleep(round_time)
  @turn = :after_line
}

// Nothing of the book's song is left once the book is closed.
tested claim state.is_book_open or @turn is :round(_) | :after_rounds

task stop_at_close {
  run while not state.is_book_open

  stop_line()
}

// While the browser has a page put away, its sound stands still but its timers don't. So whatever
// is being sung ends there.
task stop_on_leaving {
  window.on_pagehide(_ => stop_all())
  document.on("freeze", _ => stop_all())
  await sleep(forever)
}

fn stop_all() {
  count_rounds.stop()

  // This isn't an operation of Speakers, since a page that's being left can't call a test's fake.
  web_audio.stop()
  @turn = :after_rounds
}

task follow_mute {
  restart on stored.is_muted

  Speakers.set_muted(stored.is_muted)
}
