// Tests of keeping the player's two choices, muting and the forecast switch, beside the save.
import random
import test_tabs { BrowserTab, css, open_tab }
import ./helpers {
  Ears, flip_forecasts, is_muted, knowers, night_b, open_play, open_saved, play, read_book,
  send_home,
}
import ./sound/speakers { Speakers }

with test_tabs, Speakers = Ears {}

type Choice = muted | forecasts_off

fn flip(tab: BrowserTab, choice: Choice) {
  if choice == :muted { tab.press("m") } else { flip_forecasts(tab) }
}

fn has(tab: BrowserTab, choice: Choice) -> Bool {
  if choice == :muted { return is_muted(tab) }
  tab.press("b")
  is_on = tab.is_checked("Forecasts")
  tab.press("escape")
  not is_on
}

fn choices(tab: BrowserTab) -> List<Choice> { Choice.all.filter(it => has(tab, it)) }

fn says_it_cannot_save(tab: BrowserTab) -> Bool {
  tab.count(css("[role=alert]"), showing: "couldn't be saved") > 0
}

test "a choice in another tab doesn't stop a night from being saved, and isn't undone by it" {
  choice = each(Choice.all)
  first = open_play()
  play(first, night_b[..1])
  second = open_tab("/")
  first.set_storage_full(true)
  play(first, night_b[1..3])
  expect says_it_cannot_save(first)
  first.set_storage_full(false)
  flip(second, choice)
  play(first, night_b[3..])
  first.reload()
  expect first.is_visible("Endings 1/9") and first.is_visible("Back to the finale")
  expect choices(first) == [choice]
}

test "however two tabs choose and storage fills, a night keeps all it earned and the latest choices" {
  set_time_limit(5m)
  var dice = random.new(each(0..8))
  first = open_play()
  second = open_tab("/")
  var latest = [false, false]
  var is_full = false
  for i, moral in night_b {
    for _ in 0..=dice.below(3) {
      choice = Choice.all[dice.below(2)]

      // A choice that the second tab can't save isn't one that the first could know of.
      tab = if is_full or dice.below(2) == 0 { first } else { second }
      latest[Int(choice)] = not has(tab, choice)
      flip(tab, choice)
      expect has(first, choice) == latest[Int(choice)]
    }

    is_full = i < night_b.size - 1 and dice.below(3) > 0
    first.set_storage_full(is_full)
    play(first, [moral])
    if not is_full { expect not says_it_cannot_save(first) }

    is_full = is_full and dice.below(3) == 0
    first.set_storage_full(is_full)
  }

  book = read_book(first, ".leaf")
  for tab in [first, second] {
    tab.reload()
    expect tab.is_visible("Endings 1/9") and tab.is_visible("Back to the finale")
    expect knowers(tab) == [90, 5, 40, 25, 10, 35] and read_book(tab, ".leaf") == book
    expect choices(tab) == Choice.all.filter(it => latest[Int(it)])
  }
}

test "once there's room, a choice saves the tab's morals and its other choice too" {
  (earlier, later) = each((Choice.muted, Choice.forecasts_off), (:forecasts_off, :muted))
  tab = open_play()
  tab.set_storage_full(true)
  play(tab, night_b[..2])
  flip(tab, earlier)
  tab.set_storage_full(false)
  flip(tab, later)
  tab.reload()
  expect tab.is_visible("Carry on with scene 3") and choices(tab) == Choice.all
}

test "the choices in an old save are kept until they're changed, one at a time" {
  choice = each(Choice.all)
  tab = open_saved([:pride], more: [`"is_muted":true`, `"shows_forecasts":false`])
  tab.click("Carry on with scene 2")
  play(tab, [:pride])
  tab.reload()
  expect choices(tab) == Choice.all
  flip(tab, choice)
  tab.reload()
  expect choices(tab) == Choice.all.filter(it => it != choice)
}

test "if what's stored for muting can't be read, the sound is on, and nothing else is spoiled" {
  tab = open_play()
  play(tab, [:pride])
  tab.click("Mute")
  expect tab.stored(:local, "muted") == "true"
  tab.store(:local, "muted", "envy")
  tab.reload()
  expect not has(tab, :muted) and tab.texts(css("[role=alert]")).all(it => it.is_blank())
  expect tab.texts(css("#go-on")) == ["Carry on with scene 2"]
  expect tab.is_visible("Your audience has kept its seats, and still knows its songs.")
  expect tab.texts(css(".fame"))[0] == "35 can hum it"
}

test "muting, the forecast switch and the book all outlast sending the audience home" {
  tab = open_play()
  for choice in Choice.all { flip(tab, choice) }

  play(tab, [:pride])
  send_home(tab)
  tab.reload()
  expect choices(tab) == Choice.all and read_book(tab, "h3") == ["The Feast"]
  expect not tab.is_visible("Your audience has kept its seats, and still knows its songs.")
}
