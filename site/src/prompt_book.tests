// Tests of reading the prompt book.
import test_tabs { css, open_tab }
import ./helpers {
  Ears, hear_decision, night_b, open_play, play, read_book, read_notes, read_page, send_home,
  times_played,
}
import ./sound/speakers { Speakers }

with test_tabs, Speakers = Ears {}

test "a fresh book has only the scenes' numbers" {
  tab = open_tab("/")
  tab.click("Prompt book")
  expect tab.texts(css(".count")) == ["0 scenes of 11 seen"]
  expect tab.texts(css(".leaf")) == [1, 2, 3, 4, 5, 5, 6, 7, 7, 7, 7].map(it => "Scene {it}")
}

test "a scene gets its page when its decision is shown" {
  tab = open_play()
  play(tab, [:pride])
  tab.click("Listen to the house")
  expect read_book(tab, "h3") == ["The Feast"]
    and read_book(tab, ".count") == ["1 scene of 11 seen"]
  expect read_book(tab, ".leaning") == ["Theron leans to “Take the lamp's oil” by 140."]
  expect read_book(tab, ".ways li") == ["Take the lamp's oil", "Leave the lamp lit"]
  expect read_book(tab, "dd") == List.filled(6, "No note yet")

  tab.click("Let Theron decide")
  expect read_book(tab, "h3") == ["The Feast", "The Wreck"]
  expect read_page(tab, :wreck, ".leaning") == ["Theron leans to “Swear to kill Lykos” by 70."]
  expect read_notes(tab, :wreck, :pride) == [
    "Fits perfectly and urges “Only send him away”. “A great oath, before all these people? The gods have noticed me enough.” Hear it",
  ]
}

test "a whole night fills seven pages with just what it showed" {
  tab = open_play()
  play(tab, night_b)
  expect read_book(tab, ".count") == ["7 scenes of 11 seen"]
  expect read_book(tab, ".unseen") == ["Scene 5", "Scene 7", "Scene 7", "Scene 7"]
  expect read_notes(tab, :keeper, :pride) == ["Fits loosely and urges “Keep the king's secret”."]
  expect read_notes(tab, :knock, :pride) == ["Doesn't fit."]
  expect read_notes(tab, :offer, :truth) == ["Fits fairly well and urges “Take the forty ships”."]
  expect read_notes(tab, :offer, :oath) == ["No note yet"]
  expect read_book(tab, ".follows") == ["Follows “Bolt the door”", "Follows “Go home alone”"]
  expect read_page(tab, :storm, ".entry:has(.line) dt") == ["Against pride", "Against haste"]
  expect read_notes(tab, :storm, :blood) == ["Fits perfectly and urges “Row out to him”."]
  expect read_page(tab, :storm, ".ways li")
    == ["Stay on the shore ends in A Calm Morning", "Row out to him"]
  expect read_page(tab, :storm, ".leaning")
    == ["Theron leans to “Stay on the shore” by 70 if Theron hasn't knelt."]
}

test "the book opens at the next scene only while a moral is being chosen, and changes nothing" {
  tab = open_play()
  play(tab, [:pride, :pride, :pride])
  send_home(tab)
  play(tab, [:pride])
  tab.reload()
  for (heading, key) in [
    ("Prompt book", "right"),
    ("Prompt book", "right"),
    ("Prompt book", "right"),
    ("The Keeper", "1"),
    ("Prompt book", "right"),
    ("Prompt book", "right"),
    ("Prompt book", "1"),  // This is a decision, but "The Knock" hasn't been seen.
  ] {
    before = (tab.screen(), tab.stored(:local, "playhouse"), times_played())
    tab.press("b")
    expect tab.is_focused(css(".prompt-book :is(h2, h3)", text: heading))
    for other in ["right", "2", "escape"] { tab.press(other) }

    expect (tab.screen(), tab.stored(:local, "playhouse"), times_played()) == before
    tab.press(key)
  }

  expect tab.texts(css("h2")) == ["The Keeper"] and tab.is_visible("Next scene")
}

test "at the last scene's decision, the book opens at the top" {
  tab = open_play()
  play(tab, night_b[..6])
  hear_decision(tab)
  tab.press("b")
  expect tab.is_focused(css(".prompt-book h2"))
}
