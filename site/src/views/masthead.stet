// The title, and the buttons that aren't part of the play.
import browser
import icons { Icon }
import widgets/dialog
import widgets/shortcuts
import ../keys
import ../script/ending { Ending }
import ../state
import ./endings { Endings }
import ./help { Help }
import ./prompt_book { PromptBook }

table Leaflet | label: Str | title: Str {
  endings     | "Endings"  | "Endings"
  help        | "Help"     | "How the audience works"
}

pub view Masthead() {
  var leaflet: Leaflet? = none
  var listener = shortcuts.Listener()
  live seen_count = Ending.all.count(ending => state.endings_seen.has(ending))

  // A dialog keeps its keys from the play, but the prompt book opens at any time.
  fn turn_to_book(event: KeyEvent) {
    if @listener.press(event, keys.commands) is not some(:open_book) { return }
    @leaflet = none
    state.open_book()
  }

  // M works there too. The dialog's own handler would miss it once the focus had left the dialog.
  task listen_for_mute {
    run while @leaflet is not none or state.is_book_open

    window.on_keydown(event => if keys.is_mute(event) { state.toggle_sound() }, capture: true)
    await sleep(forever)
  }

  <header id="top">
    <h1>"The Audience Knows the Words"</h1>
    <button class="ghost" on.click={state.open_book()}>"Prompt book"</button>
    <button class="ghost" on.click={@leaflet = :endings}>
      "Endings {@seen_count}/{Ending.all.size}"
    </button>
    <button class="ghost icon" aria-label="How it works" on.click={@leaflet = :help}>
      <Icon name={icons.circle_question_mark}/>
    </button>
    <button
      class="ghost icon"
      aria-label="Start over"
      disabled={not state.has_audience}
      on.click={state.ask_to_start_over()}
    >
      <Icon name={icons.rotate_ccw}/>
    </button>
    <button
      class="ghost icon"
      aria-label="Mute"
      aria-pressed={state.is_muted}
      on.click={state.toggle_sound()}
    >
      <Icon name={if state.is_muted { icons.volume_x } else { icons.volume_2 }}/>
    </button>
  </header>
  if @leaflet is some(leaflet) {
    <dialog.Dialog
      aria-label={leaflet.label}
      on.close={@leaflet = none}
      on.keydown={turn_to_book(event)}
    >
      // If the focus started on the button, it would scroll a long leaflet to its end.
      <h2 autofocus tabindex="-1">{leaflet.title}</h2>
      match leaflet {
        :endings => <Endings seen={state.endings_seen}/>
        :help => <Help/>
      }
      <footer><button on.click={@leaflet = none}>"Back to the play"</button></footer>
    </dialog.Dialog>
  }
  if state.is_book_open { <PromptBook on.close={state.close_book()}/> }
  <dialog.ConfirmDialog/>
}
