// The text of the scene that's being played, which grows with each beat.
import ../act { Act }
import ../audience { Song }
import ../refrain { Refrain }
import ../script/plot
import ../show { Show }
import ./scales { Scales }

pub view SceneText(show: Show) {
  act = show.act()

  <hgroup>
    <p class="eyebrow">"Scene {show.scene_number()} of {plot.full_length}"</p>
    <h2>{act.scene.title}</h2>
  </hgroup>
  if show.scene_number() == 1 and not show.night.earlier.is_empty() {
    <p class="aside forgotten">
      "Since last night, half of those who knew each refrain have forgotten it."
    </p>
  }
  <p class="setting">{act.scene.setting}</p>
  for i, speech in act.scene.speeches key i {
    <p class="speech" style.animation-delay="{400 + i * 500}ms">
      <b>{speech.speaker.title}</b> " {speech.words}"
    </p>
  }
  if show.has_heard_songs() {
    for song in act.songs key song.cue.refrain.name { <Heard song={song} act={act}/> }
  }
  <Scales show={show}/>
  if show.is_decided() { <Outcome act={act}/> }
  if show.moral() is some(moral) { <Lesson moral={moral} show={show}/> }
}

view Heard(song: Song, act: Act) {
  <div class="heard" style.--refrain={song.cue.refrain.color}>
    <p class="aside">
      "{song.voices} people sing " <b>{song.cue.refrain.title}</b>
      ", which fits {song.cue.fit.label}."
    </p>
    <p class="thought"><b>{act.scene.decider.title}</b> " {song.cue.thought}"</p>
  </div>
}

view Outcome(act: Act) {
  <div class="outcome">
    <p class="aside verdict">{verdict(act)}</p>
    <p>{act.choice().outcome}</p>
    if act.late_song is some(refrain) {
      <p class="aside late" style.--refrain={refrain.color}>
        "The audience sings " <b>{refrain.title}</b> " before you can, too late to change anything."
      </p>
    }
  </div>
}

fn verdict(act: Act) -> Text {
  name = act.scene.decider.title
  if act.is_swayed { return "The audience has changed {name}'s mind." }
  if act.songs.is_empty() { return "Nobody sings, so {name} decides alone." }
  if act.causes().is_empty() { return "The singing doesn't change {name}'s mind." }
  "One song holds {name} firm against the other."
}

view Lesson(moral: Refrain, show: Show) {
  before = show.act().audience.voices(moral)
  after = show.night.audience.voices(moral)

  <p class="aside lesson" style.--refrain={moral.color}>
    "Your chorus sings " <b>{moral.title}</b>
    if after > before {
      ". Now {after} people know it, up from {before}."
    } else {
      ". Everyone knew it already."
    }
  </p>
}
