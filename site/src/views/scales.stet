// The two things that a character might do, and what weighs on each side.
import ../act
import ../audience { Song }
import ../scene { Choice }
import ../show { Show }

// A bar is full at this weight, unless one side has more.
const usual_span = 200

pub view Scales(show: Show) {
  scene = show.act().scene
  songs = if show.has_heard_songs() { show.act().songs } else { List<Song>() }
  span = max(
    usual_span,
    max(scene.resolve + act.push(songs, scene.leaning.deed), act.push(songs, scene.other.deed)),
  )

  <section class="scales" class.decided={show.is_decided()}>
    <h3 class="eyebrow">"{scene.decider.title} must choose"</h3>
    for i, choice in [scene.leaning, scene.other] key i {
      <Side
        choice={choice}
        resolve={if i == 0 { Int(scene.resolve) } else { 0 }}
        songs={songs}
        span={span}
        is_chosen={show.is_decided() and show.act().choice().deed == choice.deed}
      />
    }
  </section>
}

view Side(choice: Choice, resolve: Int, songs: List<Song>, span: Int, is_chosen: Bool) {
  <div class="option" class.chosen={is_chosen}>
    <span class="deed">
      {choice.label} if is_chosen { <span class="sr-only">" (chosen)"</span> }
    </span>
    <span class="bar" aria-hidden="true">
      if resolve > 0 {
        <i class="resolve" style.width="{resolve * 100 / span}%"></i>
      }
      for song in songs key song.cue.refrain.name {
        if song.cue.toward != choice.deed { continue }
        <i
          style.width="{song.urge() * 100 / span}%"
          style.background-color={song.cue.refrain.color}
        ></i>
      }
    </span>
    <span class="weight">"{resolve + act.push(songs, choice.deed)}"</span>
  </div>
}
