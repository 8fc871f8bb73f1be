// The prompt book, as the player reads it.
import icons { Icon }
import widgets/dialog
import ../conductor { Line }
import ../pages { BookPage, Remark }
import ../refrain { Refrain, words_of }
import ../script/plot { Episode, label_of }
import ../script/versions { Version }
import ../state
import ../stored

pub view PromptBook(on.close) {
  // This is settled as the book opens, so that another tab's note can't turn the page.
  var marked = pages.opening_page(stored.notes_taken, state.show)
  live seen_count = Episode.all.count(episode => pages.has_seen(stored.notes_taken, episode))
  live has_lines = stored.notes_taken.has_lines()

  task turn_to_mark {
    await next_draw()
    if @marked is not none { Window.scroll_into_view("ribbon") }
  }

  task keep_words_in_sight {
    run while conductor.line is not none
    restart on conductor.line

    Window.scroll_into_view("being-sung")
  }

  <dialog.Dialog class="prompt-book" aria-label="The prompt book" on.close={on.close()}>
    <div class="leaves" tabindex="0" role="group" aria-label="Pages">
      <hgroup class="flyleaf">
        <p class="rubric">"The Dark Lamp · the chorus's copy"</p>
        <h2 autofocus={@marked is none} tabindex="-1">"Prompt book"</h2>
        <p class="count">"{@seen_count.with_noun("scene", "scenes")} of {Episode.all.size} seen"</p>
      </hgroup>
      for episode in Episode.all {
        page = pages.page_for(stored.notes_taken, stored.endings_seen, episode)
        <section class="leaf" class.unseen={page is none}>
          if @marked == episode { <span id="ribbon">"Coming next"</span> }
          <p class="rubric">"Scene {episode.number}"</p>
          if page is some(seen) {
            <Leaf episode={episode} page={seen} is_marked={@marked == episode}/>
          }
        </section>
      }
    </div>
    <p id="play-first" role="status">
      if @has_lines and conductor.round is not none {
        song = if state.show.beat == :finale { "finale" } else { "song" }
        "The play comes first. You can hear these songs when its {song} ends."
      }
    </p>
    <footer>
      <label>
        <input
          type="checkbox"
          role="switch"
          checked={stored.shows_forecasts}
          on.change={stored.set_forecasts(checked)}
        />
        "Forecasts"
      </label>
      <button on.click={on.close()}>"Back to the play"</button>
    </footer>
  </dialog.Dialog>
}

view Leaf(episode: Episode, page: BookPage, is_marked: Bool) {
  <h3 autofocus={is_marked} tabindex="-1">{page.title}</h3>
  if page.follows is some(deed) { <p class="follows">"Follows “{label_of(deed)}”"</p> }
  <ul class="ways" aria-label="Its two deeds">
    for way in page.ways key way.deed.name {
      <li>
        <b>{label_of(way.deed)}</b>
        if way.ending is some(ending) { <span>" ends in {ending.title}"</span> }
      </li>
    }
  </ul>
  for leaning in page.leanings key leaning.version.name {
    <p class="leaning">
      "{page.decider.title} leans to " <b>"“{label_of(leaning.toward)}”"</b> " by {leaning.resolve}"
      <Condition version={leaning.version}/> "."
    </p>
  }
  <dl>
    for refrain in Refrain.all {
      remarks = page.remarks.filter(it => it.refrain == refrain)
      <div class="entry" style.--refrain={refrain.color}>
        <dt>{refrain.title}</dt>
        for remark in remarks key remark.version.name {
          <Jotting episode={episode} remark={remark}/>
        }
        if remarks.is_empty() { <dd class="gap">"No note yet"</dd> }
      </div>
    }
  </dl>
}

view Jotting(episode: Episode, remark: Remark) {
  <dd>
    if remark.urge is some(urge) {
      "Fits {urge.fit.label} and urges " <b>"“{label_of(urge.toward)}”"</b>
    } else {
      "Doesn't fit"
    }
    <Condition version={remark.version}/> "."
    if remark.line is some(line) {
      <span class="line">" “{line}”"</span>
      <Reprise line={Line { episode, refrain: remark.refrain, version: remark.version }}/>
    }
  </dd>
}

// The button that sings a line's refrain, and its words while they're sung.
view Reprise(line: Line) {
  // It's only for listening. The save and the notes are both in storage.
  claim never uses Storage

  is_sung = conductor.line == line
  is_known = conductor.is_known(line)
  label = if is_sung { "Stop" } else { "Hear it" }
  reason_id: HtmlName = "unknown-{line.episode.name}-{line.refrain.name}-{line.version.name}"

  <div class="reprise" id={if is_sung { "being-sung" }}>
    <button
      class="small"
      aria-label="{label}: {line.refrain.title}"
      aria-describedby={if is_known { "play-first" } else { reason_id }}
      disabled={not conductor.can_be_heard(line)}
      on.click={if is_sung { conductor.stop_line() } else { conductor.sing_line(line) }}
    >
      <Icon name={if is_sung { icons.circle_stop } else { icons.music }}/> {label}
    </button>
    if not is_known {
      <p id={reason_id} class="unknown">"Nobody in the house knows this song."</p>
    }
    if is_sung {
      <p class="verse">
        <span>{words_of(line.refrain.couplet().first)}</span> " "
        <span>{words_of(line.refrain.couplet().second)}</span>
      </p>
    }
  </div>
}

view Condition(version: Version) {
  if version != :always { " " <em>{version.condition}</em> }
}
