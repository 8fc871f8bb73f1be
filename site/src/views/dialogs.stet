// Whatever is open over the play.
import widgets/dialog
import ../keys
import ../state { Leaflet }
import ../stored
import ./endings { Endings }
import ./help { Help }
import ./prompt_book { PromptBook }

pub view Dialogs() {
  if state.leaflet is some(leaflet) { <LeafletDialog leaflet={leaflet}/> }
  if state.is_book_open { <PromptBook on.close={state.close_book()}/> }
  <dialog.ConfirmDialog/>
}

view LeafletDialog(leaflet: Leaflet) {
  <dialog.Dialog
    aria-label={leaflet.label}
    on.close={state.close_leaflet()}
    on.keydown={keys.press_in_leaflet(event)}
  >
    // If the focus started on the button, it would scroll a long leaflet to its end.
    <h2 autofocus tabindex="-1">{leaflet.title}</h2>
    match leaflet {
      :endings => <Endings seen={stored.endings_seen}/>
      :help => <Help/>
    }
    <footer><button on.click={state.close_leaflet()}>"Back to the play"</button></footer>
  </dialog.Dialog>
}
