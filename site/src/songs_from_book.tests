// Tests of hearing a song again from the prompt book.
import test_tabs { BrowserTab, css, open_tab, wait }
import ./helpers {
  Ears, book_text, hear_decision, heard_since, is_muted, knowers, mutings, next_night, night_b,
  open_play, open_saved, play, pride_words, send_home, times_played,
}
import ./notes { Note, Topic }
import ./refrain { Refrain }
import ./script/plot { Episode }
import ./script/versions { Version }
import ./sound/mix { Clip }
import ./sound/speakers { Speakers }

with test_tabs, Speakers = Ears {}

const haste_words = "Wait for morning. Let it be. Morning calms the wildest sea."
const nobody_knows = "Nobody in the house knows this song."

const pride_song: List<Clip> = [:ground, :song(:pride, :crowd)]
const haste_song: List<Clip> = [:ground, :song(:patience, :crowd)]
const fade: List<Clip> = []

fn button_at(episode: Episode, refrain: Refrain) -> Text {
  css(".leaf:nth-of-type({Int(episode) + 1}) .entry:nth-child({Int(refrain) + 1}) button")
}

fn labels(tab: BrowserTab) -> List<Text> { tab.texts(css(".leaf button")) }

fn words(tab: BrowserTab) -> List<Text> { tab.texts(css(".verse")) }

fn reason(tab: BrowserTab) -> Text { tab.texts(css(".prompt-book [role=status]")).join("") }

fn saved(tab: BrowserTab) -> List<Text?> {
  tab.stored_keys(:local).map(key => tab.stored(:local, key))
}

// Sings Pride, and opens the book at the decision in "The Wreck".
fn open_at_wreck() -> BrowserTab {
  tab = open_play()
  play(tab, [:pride])
  hear_decision(tab)
  tab.press("b")
  tab
}

test "the house sings a line's refrain once, with its words, and nobody learns it" {
  tab = open_at_wreck()
  start = times_played()
  expect labels(tab) == ["Hear it"] and words(tab).is_empty()
  tab.click(button_at(:wreck, :pride))
  wait(7600ms)
  expect tab.texts(css("dd:has(.line) .verse")) == [pride_words]
  expect labels(tab) == ["Stop"] and tab.name_of(css(".leaf button")) == "Stop: Against pride"
  expect tab.count(css(".singing")) == 0
  wait(200ms)
  expect labels(tab) == ["Hear it"] and words(tab).is_empty()
  wait(10s)
  expect heard_since(start) == [pride_song]

  tab.click("Back to the play")
  expect knowers(tab) == [35, 0, 0, 0, 0, 0]
  tab.click("Sing Against pride")
  expect knowers(tab) == [70, 0, 0, 0, 0, 0]
}

test "Stop fades the song, it starts afresh, and closing the book fades it too" {
  tab = open_play()
  play(tab, [:pride, :pride])
  start = times_played()
  tab.press("b")
  tab.click("Hear it: Against pride")
  wait(2s)
  tab.click("Stop: Against pride")
  expect heard_since(start) == [pride_song, fade] and words(tab).is_empty()
  tab.click("Hear it: Against pride")
  wait(each(2s, 7s))
  expect words(tab) == [pride_words]
  if each(false, true) { tab.click("Back to the play") } else { tab.press("escape") }
  expect tab.count(css("dialog")) == 0
  expect heard_since(start) == [pride_song, fade, pride_song, fade]

  tab.press("b")
  expect labels(tab) == ["Hear it"] and words(tab).is_empty()
  tab.press("escape")
  expect times_played() == start + 4
}

test "closing the book fades the lyre that rings on after the words" {
  tab = open_at_wreck()
  start = times_played()
  tab.click("Hear it: Against pride")
  wait(7800ms)
  tab.press("escape")
  expect heard_since(start) == [pride_song, fade]
}

test "the play's song isn't cut short, and a line that's heard after it sways nobody" {
  tab = open_play()
  play(tab, [:pride, :blood])
  start = times_played()
  tab.click("Listen to the house")
  for key in ["b", "escape", "b"] { tab.press(key) }

  wait(7600ms)
  expect labels(tab) == ["Hear it"] and tab.is_disabled("Hear it: Against pride")
  expect reason(tab) == "The play comes first. You can hear these songs when its song ends."
  wait(200ms)
  expect reason(tab) == ""
  tab.click("Hear it: Against pride")
  wait(8s)
  expect heard_since(start) == [[:ground, :song(:blood, :crowd)], pride_song]

  tab.press("escape")
  tab.click("Let Melitta decide")
  expect tab.texts(css(".weight")) == ["60", "105"]
  expect tab.texts(css(".chosen .deed")) == ["Tell Ione everything (chosen)"]
}

test "the chorus's moral and a late song come first too" {
  tab = open_play()
  play(tab, night_b[..6])
  hear_decision(tab)
  expect tab.count(css(".late")) == 1
  if each(false, true) { tab.click("Sing Show mercy") }
  tab.press("b")
  expect tab.count(css(".leaf button:disabled")) == 5 and reason(tab) != ""
  wait(7800ms)
  expect tab.count(css(".leaf button:enabled")) == 5 and reason(tab) == ""
}

test "a book with no lines has no buttons, and nothing to explain" {
  tab = open_play()
  hear_decision(tab)
  tab.click("Sing Against pride")
  tab.press("b")
  expect tab.count(css(".chorus.singing")) == 1 and labels(tab).is_empty() and reason(tab) == ""
}

test "after the finale's six rounds, one line is sung at a time, and the finale stays over" {
  tab = open_play()
  play(tab, night_b)
  start = times_played()
  tab.press("b")
  expect labels(tab) == List.filled(5, "Hear it")
  for episode in [Episode.wreck, :offer, :apology, :storm] {
    expect tab.name_of(button_at(episode, :pride)) == "Hear it: Against pride"
  }

  expect tab.name_of(button_at(:storm, :patience)) == "Hear it: Against haste"
  for _ in 0..46 {
    wait(1s)
    expect tab.count(css(".leaf button:disabled")) == 5
    expect reason(tab) == "The play comes first. You can hear these songs when its finale ends."
  }

  wait(200ms)
  tab.click(button_at(:wreck, :pride))
  expect labels(tab) == ["Stop", "Hear it", "Hear it", "Hear it", "Hear it"]
  wait(2s)
  tab.click(button_at(:storm, :patience))
  wait(7600ms)
  expect labels(tab) == ["Hear it", "Hear it", "Hear it", "Hear it", "Stop"]
  expect words(tab) == [haste_words]
  wait(200ms)
  expect words(tab).is_empty() and heard_since(start) == [pride_song, haste_song]

  tab.press("escape")
  wait(10s)
  expect heard_since(start) == [pride_song, haste_song, fade] and tab.count(css(".singing")) == 0
}

test "another line of the same refrain starts it afresh, even on the same page" {
  // "The Knock" has a line for Word if Theron has sworn, and another if he hasn't.
  tab = open_saved([:oath])
  notes = [Version.sworn, :not_sworn].flat_map(
    version => [Topic.fit(:oath), :line(:oath)].map(topic => Note {
      episode: :knock,
      topic,
      version,
    })
  )
  leaning = Note { episode: :knock, topic: :leaning, version: :told }
  tab.store(:local, "prompt-book", book_text(notes + [leaning]))
  tab.press("b")
  start = times_played()
  tab.click(css("dd:first-of-type button"))
  wait(5s)
  expect labels(tab) == ["Stop", "Hear it"]
  tab.click(css("dd:last-of-type button"))
  wait(7s)
  expect labels(tab) == ["Hear it", "Stop"]
  expect heard_since(start) == List.filled(2, [Clip.ground, :song(:oath, :crowd)])
}

test "another tab hears nothing, finds the save as it was, and isn't put behind" {
  first = open_at_wreck()
  second = open_tab("/")
  second.click("Carry on with scene 2")
  hear_decision(second)
  before = (saved(first), second.screen())
  start = times_played()
  first.click("Hear it: Against pride")
  wait(1s)
  expect heard_since(start) == [pride_song] and (saved(first), second.screen()) == before

  second.click("Sing Stand by kin")
  expect second.is_visible("Next scene") and second.count(css(".moved-on")) == 0
  expect words(first) == [pride_words] and first.is_enabled("Stop: Against pride")
}

test "a new audience can't sing a line from the book until it has been taught that refrain" {
  tab = open_at_wreck()
  tab.press("escape")
  send_home(tab)
  if each(false, true) {
    tab.reload()
    tab.click("Raise the curtain")
  }

  start = times_played()
  tab.press("b")
  expect knowers(tab) == [0, 0, 0, 0, 0, 0] and tab.count(css(".leaf .line")) == 1
  expect tab.is_disabled(button_at(:wreck, :pride))
  expect tab.texts(css("dd:has(.line) .unknown")) == [nobody_knows]
  expect heard_since(start).is_empty()

  tab.press("escape")
  play(tab, [:pride])
  taught = times_played()
  tab.press("b")
  expect knowers(tab) == [35, 0, 0, 0, 0, 0] and tab.count(css(".unknown")) == 0
  tab.click("Hear it: Against pride")
  expect heard_since(taught) == [pride_song] and words(tab) == [pride_words]
}

// Opens the book, presses a line's button, and gives what the speakers got before it's closed.
fn hear_line(tab: BrowserTab, episode: Episode, refrain: Refrain) -> List<List<Clip>> {
  start = times_played()
  tab.press("b")
  tab.click(button_at(episode, refrain))
  heard = heard_since(start)
  tab.press("escape")
  heard
}

test "five people are enough to sing a line, but one that's forgotten has to be taught again" {
  tab = open_play()
  play(tab, [:patience, :pride, :truth, :blood, :pride, :pride, :mercy])
  next_night(tab)
  expect knowers(tab)[2] == 5 and hear_line(tab, :wreck, :patience) == [haste_song]

  play(tab, [:pride])
  expect knowers(tab) == [87, 0, 0, 7, 10, 0]
  tab.press("b")
  expect tab.is_disabled(button_at(:wreck, :patience))
  expect tab.is_enabled(button_at(:apology, :truth))
  expect tab.count(css("[aria-label='Hear it: Against pride']:enabled")) == 3
  tab.press("escape")

  play(tab, [:patience])
  expect knowers(tab)[2] == 25 and hear_line(tab, :wreck, :patience) == [haste_song]
}

test "M mutes the book's song and leaves it showing, and no other key reaches the play" {
  tab = open_at_wreck()
  start = times_played()
  tab.click("Hear it: Against pride")
  tab.press("m")
  expect mutings() == [false, true]
  for key in ["1", "right"] { tab.press(key) }

  wait(7600ms)
  expect labels(tab) == ["Stop"] and words(tab) == [pride_words]
  wait(200ms)
  expect labels(tab) == ["Hear it"] and heard_since(start) == [pride_song]
  tab.press("escape")
  expect is_muted(tab) and tab.is_visible("Choose a moral")

  tab.click("How it works")
  tab.press("m")
  tab.click("Back to the play")
  expect not is_muted(tab)
}
