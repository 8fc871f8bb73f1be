// Tests of what the cards say of the next scene.
import test_tabs { BrowserTab, css, open_tab }
import ./helpers {
  Ears, flip_forecasts, forecasts, hear_decision, next_night, night_b, open_play, open_saved, play,
  read_notes, read_page, send_home,
}
import ./sound/speakers { Speakers }

with test_tabs, Speakers = Ears {}

const unknown = "Can't tell yet"

// Starts a new audience, and goes to the decision that follows these morals.
fn start_again(tab: BrowserTab, morals: [Refrain]) {
  send_home(tab)
  play(tab, morals)
  hear_decision(tab)
}

fn sing_and_go_on(tab: BrowserTab, moral: Refrain) {
  tab.click("Sing {moral.title}")
  expect forecasts(tab).is_empty()
  tab.click("Next scene")
  expect forecasts(tab).is_empty()
  hear_decision(tab)
}

test "a newcomer's first night has no forecasts" {
  tab = open_play()
  hear_decision(tab)
  for moral in night_b[..6] {
    expect forecasts(tab).is_empty()
    sing_and_go_on(tab, moral)
  }

  expect forecasts(tab).is_empty()
}

test "the cards tell more with each audience, but only from notes that apply tonight" {
  set_time_limit(120s)
  tab = open_play()
  play(tab, night_b)
  send_home(tab)
  tab.reload()
  tab.click("Raise the curtain")
  hear_decision(tab)
  expect forecasts(tab) == ["Only send him away", unknown, unknown, unknown, unknown, unknown]
  tab.click("Prompt book")
  expect tab.is_focused(css("h3", text: "The Wreck"))
  tab.click("Back to the play")

  // Ione's leaning once she has been told is new.
  for _ in 0..2 { sing_and_go_on(tab, :blood) }

  expect tab.texts(css(".chosen .deed")) == ["Tell Ione everything (chosen)"]
  expect forecasts(tab).is_empty()
  sing_and_go_on(tab, :blood)
  expect read_page(tab, :knock, ".leaning") == [
    "Ione leans to “Let him in” by 60 if Ione has been told.",
    "Ione leans to “Bolt the door” by 60 if Ione hasn't been told.",
  ]

  start_again(tab, [])
  expect forecasts(tab)
    == ["Only send him away", unknown, unknown, unknown, unknown, "Swear to kill Lykos"]
  sing_and_go_on(tab, :pride)
  expect forecasts(tab)
    == ["Keep the king's secret", unknown, unknown, unknown, unknown, "Tell Ione everything"]
  sing_and_go_on(tab, :blood)
  expect tab.texts(css(".chosen .deed")) == ["Tell Ione everything (chosen)"]
  expect forecasts(tab) == ["Let him in", "Let him in", unknown, unknown, unknown, "Let him in"]

  // Theron has sworn tonight, so the one note on keeping your word doesn't apply.
  start_again(tab, [:blood, :pride])
  expect forecasts(tab) == ["Let him in", unknown, unknown, unknown, unknown, "Let him in"]
  expect read_notes(tab, :knock, :oath)
    == ["Fits fairly well and urges “Bolt the door” if Theron hasn't sworn to kill Lykos."]

  flip_forecasts(tab)
  tab.reload()
  tab.click("Carry on with scene 3")
  hear_decision(tab)
  expect forecasts(tab).is_empty()
  flip_forecasts(tab)
  expect forecasts(tab) == ["Let him in", unknown, unknown, unknown, unknown, "Let him in"]
}

test "tabs share the switch, which puts none behind and stops no notes" {
  tab = open_play()
  other = open_tab("/")
  play(tab, [:pride])
  flip_forecasts(other)
  play(tab, [:pride])
  expect tab.texts(css("h2")) == ["The Keeper"]
  tab.press("b")
  expect not tab.is_checked("Forecasts")
  expect tab.texts(css(".leaf h3")) == ["The Feast", "The Wreck"]
}

test "the cards say nothing once the play is over, even at the feast" {
  tab = open_saved([:pride; 7])
  if each(false, true) {
    start_again(tab, [:pride; 6])
  } else {
    tab.click("Back to the finale")
    next_night(tab)
    hear_decision(tab)
  }

  expect tab.has_text(css(".omen"), "The play is over.") and forecasts(tab).is_empty()
}

test "a forecast is part of its card's description for a screen reader" {
  tab = open_saved(night_b)
  start_again(tab, [])
  for (card, said) in [
    ("Sing Against pride", "Next, Theron: Only send him away"),
    ("Sing Show mercy", "Next: Can't tell yet"),
  ] {
    id = tab.attribute(card, "aria-describedby") else panic("a card has a description")
    expect tab.texts(css("#{id} .forecast")) == [said]
  }
}
