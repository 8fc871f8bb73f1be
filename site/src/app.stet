// The page's frame.
import icons { Icon }
import ./conductor
import ./sound/speakers { Speakers, WebAudio }
import ./state
import ./theater/theater { Theater }
import ./views/finale { Finale }
import ./views/lobby { Lobby }
import ./views/prompt { Prompt }
import ./views/scene_page { ScenePage }
import ./views/songbook { Songbook }

with Speakers = WebAudio {}

view Page() {
  show = state.show

  <div class="playhouse dark">
    <header>
      <h1>"The Audience Knows the Words"</h1>
      <button
        class="ghost icon"
        aria-label="Mute"
        aria-pressed={conductor.is_muted}
        on.click={conductor.toggle_sound()}
      >
        <Icon name={if conductor.is_muted { icons.volume_x } else { icons.volume_2 }}/>
      </button>
    </header>
    <main>
      <Theater show={show}/>
      <section class="book" aria-label="The play">
        <article aria-live="polite" key={show.scene_number()}>
          match show.beat {
            :lobby => <Lobby/>
            :finale => <Finale night={show.night}/>
            else => <ScenePage show={show}/>
          }
        </article>
        <Prompt show={show}/>
      </section>
      <Songbook show={show} on.choose={state.sing(value)}/>
    </main>
  </div>
}
