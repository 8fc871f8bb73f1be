// The page's frame.
import widgets/dialog
import ./clicks
import ./conductor
import ./keys
import ./save { Saved }
import ./sound/mix
import ./sound/speakers { Speakers, WebAudio }
import ./sound/web_audio
import ./state
import ./theater/theater { Theater }
import ./views/dialogs { Dialogs }
import ./views/finale { Finale }
import ./views/lobby { Lobby }
import ./views/masthead { Masthead }
import ./views/play_buttons { PlayButtons }
import ./views/scene_text { SceneText }
import ./views/songbook { Songbook }

with Speakers = WebAudio {}

// The speakers are only ever given the sounds of a show's score, a song from the book, or silence.
claim before Speakers.play(sounds) {
  (any mix.sounds_for(_) returned made { identical(made, sounds) })
    or (any mix.sounds_from_book(_) returned made { identical(made, sounds) })
    or sounds.is_empty()
}

// Whatever the house sings, in the play or from the book, it has been taught and still knows.
claim before Speakers.play(sounds) { mix.is_known_to(sounds, state.show.night.audience) }

// Nothing goes around the conductor's rules for whose turn it is.
claim never uses mix.sounds_from_book except [conductor.sing_line]

claim never uses Speakers.play except [
  conductor.keep_time,
  conductor.sing_line,
  conductor.stop_line,
]

claim never uses web_audio.play except [Speakers.play]
claim never uses web_audio.stop except [conductor.stop_on_leaving]

// Nothing sends an audience home unless the player has agreed to it.
claim before state.play_to_new_audience() { dialog.confirm returned true }
claim never uses Saved.send_home except [state.play_to_new_audience]

// Apart from that, only a moral or a next night moves the saved place in the play.
claim never uses Saved.carry_on except [state.sing, state.play_to_same_audience]

// Keeps the newest lines of the play in sight, and the finale's words each time that it starts.
task follow_along {
  restart on state.show.beat, conductor.repeats

  await next_draw()
  is_new_text = state.show.beat is :lobby | :opening | :finale
  Window.scroll_into_view(if is_new_text { "top" } else { "last-line" })
}

view Page() {
  show = state.show

  <div
    class="playhouse dark"
    on.pointerdown={clicks.track(event)}
    on.pointerup={clicks.track(event)}
    on.keydown={keys.press_in_play(event)}
  >
    <Masthead/>
    <Dialogs/>
    <main>
      <Theater show={show}/>
      <section class="play-text" aria-label="The play">
        <article aria-live="polite" tabindex="0" key="{show.scene_number()} {show.beat == :finale}">
          match show.beat {
            :lobby => <Lobby night={show.night}/>
            :finale => <Finale night={show.night}/>
            else => <SceneText show={show}/>
          }
          <div id="last-line"></div>
        </article>
        <PlayButtons show={show}/>
      </section>
      <Songbook show={show} on.choose={state.sing(value)}/>
    </main>
  </div>
}
