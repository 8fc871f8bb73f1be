// What the prompt book can tell of the next scene, while a moral is being chosen.
import ./notes { Notes, note_on, worth_noting }
import ./performance { after_moral }
import ./refrain { Refrain }
import ./scene { Deed, Person }
import ./show { Show }

pub type Forecast = will_do(Person, Deed) | cannot_tell

// This is none where the cards are to say nothing of the next scene.
pub fn forecast_for(notes: Notes, show: Show, moral: Refrain) -> Forecast? {
  spec done = show.night.deeds()
  spec then = after_moral(show.night, moral).audience
  claim (result is not none)
    == (show.beat == :decision
      and show.night.ending() is none
      and notes.has(note_on(:leaning, done)))
  claim if result is some(forecast) {
    (forecast != :cannot_tell) == every refrain: Refrain {
      then.voices(refrain) < 25 or notes.has(note_on(:fit(refrain), done))
    }
  }

  if not show.can_look_ahead() { return none }
  deeds = show.night.deeds()
  if not notes.has(note_on(:leaning, deeds)) { return none }

  // The notes only say whether to tell. The answer comes from the play, so it can't be at odds with
  // it.
  rehearsal = after_moral(show.night, moral)
  next = rehearsal.acts[deeds.size]
  known = worth_noting(next.audience)
  if known.any(refrain => not notes.has(note_on(:fit(refrain), deeds))) { return :cannot_tell }
  :will_do(next.scene.decider, next.choice().deed)
}

// If the player sings that moral and goes on, that person does that deed.
pub proof fn is_never_wrong(notes: Notes, show: Show, moral: Refrain, person: Person, deed: Deed) {
  require forecast_for(notes, show, moral) == some(:will_do(person, deed))

  spec next = after_singing(show, moral)
  claim next.beat == :opening and next.scene_number() == show.scene_number() + 1
  claim next.act().scene.decider == person and next.act().choice().deed == deed
}

spec fn after_singing(show: Show, moral: Refrain) -> Show {
  var next = show
  next.sing(moral)
  next.advance()
  next
}
