// The page's frame, and the button that moves the play along.
import icons { Icon }
import ./conductor
import ./show { Show }
import ./sound/speakers { Speakers, WebAudio }
import ./state
import ./theater/theater { Theater }
import ./views/lobby { Lobby }
import ./views/scene_page { ScenePage }
import ./views/songbook { Songbook }

with Speakers = WebAudio {}

view Page() {
  show = state.show

  <div class="playhouse dark">
    <header>
      <h1>"The Audience Knows the Words"</h1>
      <button
        class="ghost icon"
        aria-label="Mute"
        aria-pressed={conductor.is_muted}
        on.click={conductor.toggle_sound()}
      >
        <Icon name={if conductor.is_muted { icons.volume_x } else { icons.volume_2 }}/>
      </button>
    </header>
    <main>
      <Theater show={show}/>
      <section class="book" aria-label="The play">
        <article aria-live="polite" key={show.scene_number()}>
          match show.beat {
            :lobby => <Lobby/>
            :finale => if show.night.ending() is some(ending) { <h2>{ending.title}</h2> }
            else => <ScenePage show={show}/>
          }
        </article>
        if show.beat != :finale { <Prompt show={show}/> }
      </section>
      <Songbook show={show} on.choose={state.sing(value)}/>
    </main>
  </div>
}

view Prompt(show: Show) {
  <footer>
    if show.beat == :decision {
      <p class="aside omen">"Your turn. What should the audience learn from that?"</p>
    }
    <button id="go-on" class.primary={show.beat != :decision} on.click={go_on()}>
      {prompt_label(show)}
    </button>
  </footer>
}

fn prompt_label(show: Show) -> Text {
  match show.beat {
    :lobby => "Raise the curtain"
    :opening => "Listen to the house"
    :songs => "Let {show.act().scene.decider.title} decide"
    :decision => "Choose a moral"
    :moral | :finale => if show.night.is_over() { "On to the finale" } else { "Next scene" }
  }
}

fn go_on() {
  if state.show.beat == :decision { Window.focus("songbook") } else { state.advance() }
}
