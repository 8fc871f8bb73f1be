// The buttons under the play's text, which move the play along.
import icons { Icon }
import ../clicks
import ../conductor
import ../show { Show }
import ../state

pub view PlayButtons(show: Show) {
  <footer>
    if show.beat == :finale {
      <FinaleButtons/>
    } else {
      if show.beat == :lobby and state.has_caught_up {
        <p class="moved-on" role="alert">"Your audience has moved on in another tab."</p>
      }
      if show.beat == :decision { <p class="aside omen">{omen(show)}</p> }
      // A click that doesn't count mustn't take the focus back from the songbook either.
      <button
        id="go-on"
        class.primary={show.beat != :decision}
        on.mousedown={if clicks.is_second_click(event) { event.prevent_default() }}
        on.click={if not clicks.is_second_click(event) { state.go_on() }}
      >
        {label(show)}
      </button>
    }
  </footer>
}

view FinaleButtons() {
  live guard = clicks.finale_guard()

  <button
    autofocus
    class="ghost"
    on.click={if not @guard.is_hurried(event) { conductor.sing_again() }}
  >
    <Icon name={icons.music}/> "Hear the finale again"
  </button>

  // A hurried click mustn't leave the focus where Space or Enter would end the finale.
  <div class="encore" on.mousedown={if @guard.is_hurried(event) { event.prevent_default() }}>
    <button on.click={if not @guard.is_hurried(event) { state.ask_to_start_over() }}>
      "New audience"
    </button>
    <button
      class="primary"
      on.click={if not @guard.is_hurried(event) { state.play_to_same_audience() }}
    >
      "Same audience, next night"
    </button>
  </div>
}

fn omen(show: Show) -> Text {
  next =
    show.night.next_scene() else return "The play is over. Your last moral goes into the finale."
  "Coming next: {next.omen}"
}

fn label(show: Show) -> Text {
  match show.beat {
    :lobby if show.night.is_over() => "Back to the finale"
    :lobby if show.scene_number() > 1 => "Carry on with scene {show.scene_number()}"
    :lobby => "Raise the curtain"
    :opening => "Listen to the house"
    :songs => "Let {show.act().scene.decider.title} decide"
    :decision => "Choose a moral"
    :moral | :finale => if show.night.is_over() { "On to the finale" } else { "Next scene" }
  }
}
