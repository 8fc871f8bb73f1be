// The title, and the buttons that aren't part of the play.
import icons { Icon }
import widgets/dialog
import ../script/ending { Ending }
import ../state
import ./endings { Endings }

pub view Masthead() {
  var shows_endings = false
  live seen_count = Ending.all.count(ending => state.endings_seen.has(ending))

  <header>
    <h1>"The Audience Knows the Words"</h1>
    <button class="ghost" on.click={@shows_endings = true}>
      "Endings {@seen_count}/{Ending.all.size}"
    </button>
    <button
      class="ghost icon"
      aria-label="Start over"
      disabled={state.show.night.audience.lessons.is_empty()}
      on.click={start_over()}
    >
      <Icon name={icons.rotate_ccw}/>
    </button>
    <button
      class="ghost icon"
      aria-label="Mute"
      aria-pressed={state.is_muted}
      on.click={state.toggle_sound()}
    >
      <Icon name={if state.is_muted { icons.volume_x } else { icons.volume_2 }}/>
    </button>
  </header>
  if @shows_endings {
    <dialog.Dialog aria-label="Endings" on.close={@shows_endings = false}>
      <Endings seen={state.endings_seen}/>
      <footer><button on.click={@shows_endings = false}>"Back to the play"</button></footer>
    </dialog.Dialog>
  }
  <dialog.ConfirmDialog/>
}

action start_over() {
  skip if running

  detail = "The play starts again, for people who know none of your songs. You keep your endings."
  if await dialog.confirm("Send this audience home?", detail: detail, accept: "Send them home") {
    state.play_to_new_audience()
  }
}
