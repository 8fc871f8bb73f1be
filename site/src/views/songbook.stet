// The refrains to choose from, each with how well the audience knows it.
import ../audience
import ../forecast { Forecast, forecast_for }
import ../refrain { Refrain, words_of }
import ../scene { Fit }
import ../script/plot
import ../show { Show }
import ../stored

pub view Songbook(show: Show, on.choose: Refrain) {
  is_open = show.beat == :decision

  <section id="songbook" class="songbook" class.open={is_open} aria-label="Refrains" tabindex="-1">
    for refrain in Refrain.all {
      <button
        id="card-{refrain.name}"
        class="plain refrain"
        aria-label="Sing {refrain.title}"
        aria-describedby="about-{refrain.name}"
        disabled={not is_open}
        style.--refrain={refrain.color}
        on.click={on.choose(refrain)}
        on.keyup={
          // The browser would leave a card half out of the window, and its forecast with it.
          if event.key == "Tab" { Window.scroll_into_view("card-{refrain.name}") }
        }
      >
        <Card
          refrain={refrain}
          voices={show.night.audience.voices(refrain)}
          is_apt={is_open and show.act().choice().moral == refrain}
          forecast={
            if stored.shows_forecasts {
              forecast_for(stored.notes_taken, show, refrain)
            } else {
              none
            }
          }
        />
      </button>
    }
  </section>
}

view Card(refrain: Refrain, voices: Int, is_apt: Bool, forecast: Forecast?) {
  <span class="title">{refrain.title} <kbd>"{Int(refrain) + 1}"</kbd></span>
  <span id="about-{refrain.name}" class="about">
    <span class="words">{words_of(refrain.couplet().first)}</span>
    <span class="words">{words_of(refrain.couplet().second)}</span>
    <span class="standing">
      <span class="fame">{fame(voices)}</span>
      if is_apt { <span class="apt">"suits this scene"</span> }
    </span>
    match forecast {
      some(:will_do(person, deed)) => <span class="forecast">
        "Next, {person.title}: " <b>{plot.label_of(deed)}</b>
      </span>
      some(:cannot_tell) => <span class="forecast">"Next: " <i>"Can't tell yet"</i></span>
      none => {}
    }
  </span>
  <span class="meter" style.width="{voices}%"></span>
}

// The wording changes at each point where the audience will sing it at a looser fit.
fn fame(voices: Int) -> Text {
  if voices == 0 { return "Nobody knows it" }
  match Fit.all.first_where(fit => voices * fit.strength >= audience.least_urge) {
    none => "{voices} half remember it"
    some(:perfect) => "{voices} can hum it"
    some(:fair) => "{voices} know the words"
    some(:loose) => "{voices} can't stop singing it"
  }
}
