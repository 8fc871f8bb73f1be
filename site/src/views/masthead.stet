// The title, and the buttons that aren't part of the play.
import icons { Icon }
import ../script/ending { Ending }
import ../state
import ../stored

pub view Masthead() {
  live seen_count = Ending.all.count(ending => stored.endings_seen.has(ending))

  <header id="top">
    <h1>"The Audience Knows the Words"</h1>
    <button class="ghost" on.click={state.open_book()}>"Prompt book"</button>
    <button class="ghost" on.click={state.open_leaflet(:endings)}>
      "Endings {@seen_count}/{Ending.all.size}"
    </button>
    <button class="ghost icon" aria-label="How it works" on.click={state.open_leaflet(:help)}>
      <Icon name={icons.circle_question_mark}/>
    </button>
    <button
      class="ghost icon"
      aria-label="Start over"
      disabled={not state.has_audience}
      on.click={state.ask_to_start_over()}
    >
      <Icon name={icons.rotate_ccw}/>
    </button>
    <button
      class="ghost icon"
      aria-label="Mute"
      aria-pressed={stored.is_muted}
      on.click={stored.toggle_sound()}
    >
      <Icon name={if stored.is_muted { icons.volume_x } else { icons.volume_2 }}/>
    </button>
  </header>
}
