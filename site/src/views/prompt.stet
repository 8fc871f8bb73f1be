// The buttons under the book, which move the play along.
import icons { Icon }
import ../clicks
import ../conductor
import ../show { Show }
import ../state

pub view Prompt(show: Show) {
  <footer>
    if show.beat == :finale {
      <Curtain/>
    } else {
      if show.beat == :lobby and state.has_caught_up {
        <p class="moved-on" role="alert">"Your audience has moved on in another tab."</p>
      }
      if show.beat == :decision { <p class="aside omen">{omen(show)}</p> }
      <button
        id="go-on"
        class.primary={show.beat != :decision}
        on.mousedown={if is_second_click(event) { event.prevent_default() }}
        on.click={if not is_second_click(event) { state.go_on() }}
      >
        {label(show)}
      </button>
    }
  </footer>
}

view Curtain() {
  var runs_before = clicks.runs
  var was_hurried = true

  // Whether this click is part of a run that began before the finale. A key's count is 0.
  fn is_hurried(event: PointerEvent) -> Bool {
    if event.click_count == 0 { return false }

    // A screen reader may click with no pointer, and then the page hasn't noted it.
    clicks.note(event)

    // One that the browser counts as a repeat goes with the one before, however slowly it came.
    if event.click_count == 1 { @was_hurried = clicks.runs == @runs_before }
    @was_hurried
  }

  <button autofocus class="ghost" on.click={if not is_hurried(event) { conductor.sing_again() }}>
    <Icon name={icons.music}/> "Hear the finale again"
  </button>

  // Nor does such a click leave the focus where Space or Enter would end the finale.
  <div class="encore" on.mousedown={if is_hurried(event) { event.prevent_default() }}>
    <button on.click={if not is_hurried(event) { state.ask_to_start_over() }}>
      "New audience"
    </button>
    <button class="primary" on.click={if not is_hurried(event) { state.play_to_same_audience() }}>
      "Same audience, next night"
    </button>
  </div>
}

// The second click of a double click doesn't go on, or take the focus back from the songbook. In a
// longer run every other click counts, so that someone who's hurrying never has to stop and wait.
fn is_second_click(event: PointerEvent) -> Bool {
  event.click_count > 0 and event.click_count % 2 == 0
}

fn omen(show: Show) -> Text {
  next =
    show.night.next_scene() else return "The play is over. Your last moral goes into the finale."
  "Coming next: {next.omen}"
}

fn label(show: Show) -> Text {
  match show.beat {
    :lobby if show.night.is_over() => "Back to the finale"
    :lobby if show.scene_number() > 1 => "Carry on with scene {show.scene_number()}"
    :lobby => "Raise the curtain"
    :opening => "Listen to the house"
    :songs => "Let {show.act().scene.decider.title} decide"
    :decision => "Choose a moral"
    :moral | :finale => if show.night.is_over() { "On to the finale" } else { "Next scene" }
  }
}
