// The page's frame.
import ./sound/speakers { Speakers, WebAudio }
import ./state
import ./theater/theater { Theater }
import ./views/finale { Finale }
import ./views/lobby { Lobby }
import ./views/masthead { Masthead }
import ./views/prompt { Prompt }
import ./views/scene_page { ScenePage }
import ./views/songbook { Songbook }

with Speakers = WebAudio {}

view Page() {
  show = state.show

  <div class="playhouse dark">
    <Masthead/>
    <main>
      <Theater show={show}/>
      <section class="book" aria-label="The play">
        <article aria-live="polite" key={show.scene_number()}>
          match show.beat {
            :lobby => <Lobby night={show.night}/>
            :finale => <Finale night={show.night}/>
            else => <ScenePage show={show}/>
          }
        </article>
        <Prompt show={show}/>
      </section>
      <Songbook show={show} on.choose={state.sing(value)}/>
    </main>
  </div>
}
