// Tests of keeping the prompt book, through reloads, old saves, other tabs and full storage.
import test_tabs { css, open_tab }
import ./helpers {
  Ears, book_text, hear_decision, next_night, night_b, open_play, open_saved, play, read_book,
  read_page, save_text, send_home,
}
import ./notes { Note }
import ./sound/speakers { Speakers }

with test_tabs, Speakers = Ears {}

// How these pages read to an audience that knows none of their songs.
fn for_new_audience(book: [Text]) -> List<Text> {
  book.map(page => page.replace("Hear it", "Hear it Nobody in the house knows this song."))
}

test "the book outlasts a new night, sending the audience home, and a reload" {
  tab = open_play()
  play(tab, night_b)
  book = read_book(tab, ".leaf")
  next_night(tab)
  expect read_book(tab, ".leaf") == book
  send_home(tab)
  tab.reload()
  expect read_book(tab, ".leaf") == for_new_audience(book) and read_book(tab, "h3").size == 7
}

test "a decision's notes are saved before it has had its moral" {
  tab = open_play()
  hear_decision(tab)
  tab.reload()
  expect read_book(tab, "h3") == ["The Feast"]
}

test "an old save starts with the scenes that have had their morals, and keeps them" {
  played = open_tab("/", browser: "another")
  played.click("Raise the curtain")
  play(played, [:pride, :pride])
  book = read_book(played, ".leaf")

  tab = open_saved([:pride, :pride], endings: [:calm, :two_old_men])
  expect tab.is_visible("Carry on with scene 3")
  expect read_book(tab, "h3") == ["The Feast", "The Wreck"] and read_book(tab, ".leaf") == book
  send_home(tab)
  tab.reload()
  expect read_book(tab, ".leaf") == for_new_audience(book) and tab.is_visible("Endings 2/9")
}

test "what a tab with no book has played is noted, on catching up or on sending it home" {
  tab = open_play()
  play(tab, [:pride])
  tab.store(:local, "playhouse", save_text([:pride, :pride, :oath]), is_heard: each(false, true))
  if each(false, true) { send_home(tab) } else { play(tab, [:mercy]) }
  expect read_book(tab, "h3") == ["The Feast", "The Wreck", "The Keeper"]
}

test "a tab that's behind still takes notes, which leave no tab behind" {
  first = open_play()
  play(first, [:pride])
  second = open_tab("/")
  send_home(second)
  play(second, [:blood])
  hear_decision(second)
  hear_decision(first)
  first.click("Sing Keep your word")
  expect first.is_visible(css(".moved-on"))
  for tab in [first, second] {
    expect read_page(tab, :wreck, ".entry:has(.line) dt") == ["Against pride", "Stand by kin"]
  }

  second.click("Sing Show mercy")
  expect second.texts(css(".lesson b")) == ["Show mercy"]
    and not second.is_visible(css(".moved-on"))
}

test "a tab that slept through another's note doesn't write over it" {
  tab = open_play()
  note = Note { episode: :gate, topic: :leaning, version: :knelt }
  tab.store(:local, "prompt-book", book_text([note]), is_heard: false)
  hear_decision(tab)
  tab.reload()
  expect read_book(tab, "h3") == ["The Feast", "The Gate"]
}

test "while storage is full, a tab keeps its own notes until it's reloaded" {
  tab = open_play()
  play(tab, [:pride])
  tab.set_storage_full(true)
  play(tab, [:pride])
  send_home(tab)
  expect read_book(tab, "h3") == ["The Feast", "The Wreck"]
  tab.reload()
  expect read_book(tab, "h3") == ["The Feast"]
}

test "notes that couldn't be saved are saved with the next, once there's room" {
  tab = open_play()
  tab.set_storage_full(true)
  play(tab, [:pride, :pride])
  send_home(tab)
  tab.set_storage_full(false)
  hear_decision(tab)
  tab.reload()
  expect read_book(tab, "h3") == ["The Feast", "The Wreck"]
}

test "a book that can't be read starts again from the save's morals, and spoils nothing else" {
  tab = open_saved([:pride], endings: [:calm])
  tab.store(:local, "prompt-book", `{"taken":["envy"]}`)
  tab.reload()
  expect tab.is_visible("Carry on with scene 2") and tab.is_visible("Endings 1/9")
  expect read_book(tab, "h3") == ["The Feast"]
}
