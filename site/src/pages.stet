// The prompt book's pages. Each holds just as much of its scene as the player has earned.
import ./notes { Note, Notes }
import ./refrain { Refrain }
import ./scene { Choice, Deed, Fit, Person }
import ./script/ending { Ending, ending_after }
import ./script/plot { Episode }
import ./script/versions { Version }
import ./show { Show }

pub data BookPage {
  title: Text,
  follows: Deed?,
  decider: Person,
  ways: List<Way>,
  leanings: List<Leaning>,
  remarks: List<Remark>,
}

// One of a scene's two deeds. It has its `ending` only if that's on the player's list.
pub data Way { deed: Deed, ending: Ending? }

pub data Leaning { version: Version, toward: Deed, resolve: u8 }

// What's noted of one version of a refrain. `urge` is none if it doesn't fit.
pub data Remark { refrain: Refrain, version: Version, urge: Urge?, line: Text? }
pub data Urge { fit: Fit, toward: Deed }

pub fn has_seen(notes: Notes, episode: Episode) -> Bool {
  Version.all.any(version => notes.has(Note { episode, topic: :leaning, version }))
}

// The page that the book opens at, or none for its top.
pub fn opening_page(notes: Notes, show: Show) -> Episode? {
  if not show.can_look_ahead() { return none }
  next = plot.episode_after(show.night.deeds())
  if has_seen(notes, next) { next } else { none }
}

// This is none for a scene that hasn't been seen.
pub fn page_for(notes: Notes, endings: [Ending], episode: Episode) -> BookPage? {
  claim (result is none)
    == every version: Version { not notes.has(Note { episode, topic: :leaning, version }) }
  claim if result is some(page) { is_earned(page, notes, endings, episode) }

  if not has_seen(notes, episode) { return none }
  scene = episode.scene([])
  BookPage {
    title: scene.title,
    follows: episode.follows,
    decider: scene.decider,
    ways: [scene.leaning, scene.other].map(choice => way_for(choice, endings)),
    leanings: Version.all.filter_map(version => leaning_for(notes, episode, version)),
    remarks: Refrain.all.flat_map(
      refrain => Version.all.filter_map(version => remark_for(notes, episode, refrain, version))
    ),
  }
}

spec fn is_earned(page: BookPage, notes: Notes, endings: [Ending], episode: Episode) -> Bool {
  page.ways.all(way => if way.ending is some(ending) { endings.has(ending) } else { true })
    and page.leanings.all(it => notes.has(Note { episode, topic: :leaning, version: it.version }))
    and every it in page.remarks {
      notes.has(Note { episode, topic: :fit(it.refrain), version: it.version })
        and (it.line is none
          or notes.has(Note { episode, topic: :line(it.refrain), version: it.version }))
    }
}

fn way_for(choice: Choice, endings: [Ending]) -> Way {
  ending = if ending_after(choice.deed) is some(it) and endings.has(it) { some(it) } else { none }
  Way { deed: choice.deed, ending }
}

fn leaning_for(notes: Notes, episode: Episode, version: Version) -> Leaning? {
  if not notes.has(Note { episode, topic: :leaning, version }) { return none }
  scene = version.scene(episode)
  Leaning { version, toward: scene.leaning.deed, resolve: scene.resolve }
}

fn remark_for(notes: Notes, episode: Episode, refrain: Refrain, version: Version) -> Remark? {
  if not notes.has(Note { episode, topic: :fit(refrain), version }) { return none }
  cue = version.scene(episode).cue_for(refrain)
    else return Remark { refrain, version, urge: none, line: none }
  has_line = notes.has(Note { episode, topic: :line(refrain), version })
  Remark {
    refrain,
    version,
    urge: Urge { fit: cue.fit, toward: cue.toward },
    line: if has_line { cue.thought } else { none },
  }
}
