// The prompt book's notes, and how they're earned.
import json { Json }
import ./audience { Audience }
import ./performance { Bookmark, Performance, after_moral, night_at, unfinished }
import ./refrain { Refrain }
import ./scene { Deed }
import ./script/plot { Episode }
import ./script/versions { Version }
import ./show { Show }

// A refrain's fit is noted if this many people know it. Fewer never sing it, however well it fits.
pub const least_noted = 25

// The refrains whose fit is noted, in a scene that opens to this audience.
pub fn worth_noting(audience: Audience) -> List<Refrain> {
  Refrain.all.filter(refrain => audience.voices(refrain) >= least_noted)
}

pub type Topic = leaning | fit(Refrain) | line(Refrain)

// A note only names a part of the script. What it says is looked up there.
pub data Note { episode: Episode, topic: Topic, version: Version }

Topic is Json
Note is Json

// The note that applies to the scene after these deeds.
pub fn note_on(topic: Topic, deeds: [Deed]) -> Note {
  episode = plot.episode_after(deeds)
  version = match topic {
    :leaning => versions.of_leaning(episode, deeds)
    :fit(refrain) | :line(refrain) => versions.of_cue(episode, refrain, deeds)
  }

  Note { episode, topic, version }
}

pub type Notes { taken: Set<Note> = Set() }
  // No note is ever lost.
  claim every method {
    every note in old @taken { @taken.has(note) }
  }

pub Notes is Json

pub fn Notes.new() -> Notes {
  claim every note: Note { not result.has(note) }

  Notes {}
}

pub fn Notes.has(self, note: Note) -> Bool { @taken.has(note) }

pub fn Notes.has_lines(self) -> Bool { @taken.any(note => note.topic is :line(_)) }

// Whether the decision in the night's latest scene earns this note.
spec fn earns(night: Performance, note: Note) -> Bool {
  act = night.acts[night.acts.size - 1]
  note == note_on(note.topic, night.deeds()[..night.acts.size - 1]) and match note.topic {
    :leaning => true
    :fit(refrain) => act.audience.voices(refrain) >= 25
    :line(refrain) => act.songs.any(song => song.cue.refrain == refrain)
  }
}

// Notes the scene that's showing, if its decision is.
pub fn Notes.watch(edit self, show: Show) {
  claim every note: Note {
    @has(note) == (old @has(note) or (show.beat == :decision and earns(show.night, note)))
  }

  if show.beat == :decision { @note_latest_scene(show.night) }
}

// Notes every scene that had one of these morals, over as many nights as they took.
pub fn Notes.recall(edit self, lessons: [Refrain]) {
  claim every note: Note {
    @has(note) == (old @has(note) or have_earned(lessons, lessons.size, note))
  }

  var night = Performance(Audience())
  for i, moral in lessons {
    invariant identical(night, night_at(Bookmark { lessons: lessons[..i], is_new_night: false }))
    invariant every note: Note {
      @has(note) == (old @has(note) or have_earned(lessons, i, note))
    }

    night = unfinished(night)
    @note_latest_scene(night)
    night = after_moral(night, moral)
  }
}

// Whether the note was earned in a scene that had one of the first `count` morals.
spec fn have_earned(lessons: [Refrain], count: Int, note: Note) -> Bool {
  any i in 0..count { earns(night_at(Bookmark { lessons: lessons[..i] }), note) }
}

fn Notes.note_latest_scene(edit self, night: Performance) {
  claim every note: Note { @has(note) == (old @has(note) or earns(night, note)) }

  latest = night.acts.size - 1
  act = night.acts[latest]
  deeds = night.deeds()
  known = worth_noting(act.audience)
  @taken.add(note_on(:leaning, deeds[..latest]))
  @taken.extend(known.map(refrain => note_on(:fit(refrain), deeds[..latest])))
  @taken.extend(act.songs.map(song => note_on(:line(song.cue.refrain), deeds[..latest])))
}
