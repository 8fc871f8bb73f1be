// Tests of several tabs that share one save.
import random
import test_tabs { BrowserTab, css, open_tab, wait }
import ./performance { Bookmark, resume }
import ./helpers {
  Ears, hear_decision, is_muted, knowers, next_night, night_a, open_play, open_saved, play,
  save_text, send_home,
}
import ./refrain { Refrain }
import ./sound/speakers { Speakers }

with test_tabs, Speakers = Ears {}

fn says_moved_on(tab: BrowserTab) -> Bool {
  tab.is_visible("Your audience has moved on in another tab.")
}

test "a moral in a tab that's behind is dropped, and the tab catches up" {
  first = open_play()
  play(first, [:pride])
  second = open_tab("/")
  second.click("Carry on with scene 2")
  play(second, [:mercy; 3])
  save = second.stored(:local, "playhouse")

  hear_decision(first)
  first.click("Sing Keep your word")
  expect first.stored(:local, "playhouse") == save
  expect says_moved_on(first) and first.is_focused("Carry on with scene 5")
  expect knowers(first) == [35, 0, 0, 85, 0, 0]
  for tab in [first, second] {
    tab.reload()
    expect tab.is_visible("Carry on with scene 5") and not says_moved_on(tab)
    expect knowers(tab) == [35, 0, 0, 85, 0, 0]
  }
}

test "a tab that has caught up plays on as usual, and leaves the other behind" {
  first = open_play()
  second = open_play()
  play(second, [:pride, :mercy, :mercy, :mercy])
  play(first, [:oath])
  expect not says_moved_on(first)
  expect_at(first, Bookmark { lessons: [:pride, :mercy, :mercy, :mercy] })
  hear_decision(first)
  first.click("Sing Keep your word")
  expect first.texts(css(".lesson b")) == ["Keep your word"] and not says_moved_on(first)

  hear_decision(second)
  second.press("1")
  expect says_moved_on(second) and second.is_visible("Carry on with scene 6")
}

test "muting leaves no tab behind, and doesn't bring one up to date" {
  first = open_play()
  play(first, [:pride])
  second = open_tab("/")
  second.click("Mute")
  hear_decision(first)
  first.click("Sing Keep your word")
  expect first.texts(css(".lesson b")) == ["Keep your word"] and not says_moved_on(first)
  expect is_muted(first)

  second.click("Mute")
  second.click("Carry on with scene 2")
  hear_decision(second)
  second.click("Sing Show mercy")
  expect says_moved_on(second) and second.is_visible("Carry on with scene 3")
}

test "a tab at the finale is behind one that has begun the next night" {
  first = open_saved(night_a)
  second = open_tab("/")
  for tab in [first, second] { tab.click("Back to the finale") }

  next_night(second)
  next_night(first)
  expect says_moved_on(first) and first.is_focused("Raise the curtain")
  expect knowers(first) == [50, 0, 0, 0, 0, 47]
}

test "a tab that slept through another's save is behind all the same, and earns no ending" {
  tab = open_saved(night_a[..6])
  tab.click("Carry on with scene 7")
  hear_decision(tab)
  tab.store(:local, "playhouse", save_text([:mercy]), is_heard: false)
  tab.click("Sing Stand by kin")
  expect says_moved_on(tab) and tab.is_visible("Carry on with scene 2")
  expect tab.stored(:local, "playhouse") == save_text([:mercy]) and tab.is_visible("Endings 0/9")
}

test "a tab that's behind can send the audience home, and neither loses the other's ending" {
  first = open_play()
  second = open_play()
  play(second, [:mercy; 7])
  first.click("Start over")
  first.click("Send them home")
  play(first, [:pride; 7])
  expect first.texts(css("h2")) == ["A Calm Morning"]
  expect first.is_visible("Endings 2/9") and second.is_visible("Endings 2/9")
}

test "a tab isn't behind a save that's gone, or one that spells its place another way" {
  save = each<Text?>(none, `{"is_muted":true}`, `{"lessons":["pride"],"is_new_night":true}`)
  tab = open_play()
  play(tab, [:pride])
  tab.store(:local, "playhouse", save)
  play(tab, [:pride])
  tab.reload()
  expect tab.is_visible("Carry on with scene 3")
}

test "a tab plays on alone while storage is full, and saves it all once there's room" {
  tab = open_play()
  play(tab, [:pride])
  tab.set_storage_full(true)
  play(tab, night_a[1..])
  next_night(tab)
  expect knowers(tab) == [50, 0, 0, 0, 0, 47]
  tab.set_storage_full(false)
  play(tab, [:oath])
  tab.reload()
  expect tab.is_visible("Back to the finale") and tab.is_visible("Endings 2/9")
}

test "a tab that has played on alone doesn't replace what another has saved since" {
  first = open_play()
  first.set_storage_full(true)
  play(first, [:pride])
  first.set_storage_full(false)
  play(open_play(), [:mercy; 4])
  play(first, [:pride])
  first.click("Mute")
  expect first.texts(css("h2")) == ["The Keeper"]
  first.reload()
  expect first.is_visible("Carry on with scene 5")
}

// A plain model of the tabs, which knows where each of them is, and where the save is.
data Model { tabs: List<Bookmark>, save: Bookmark }

// Sings the moral, or at a finale begins the next night.
fn make_move(tab: BrowserTab, edit model: Model, index: Int, moral: Refrain) {
  place = copy model.tabs[index]
  is_finale = resume(place).is_over()
  if is_finale {
    next_night(tab)
  } else {
    hear_decision(tab)
    tab.click("Sing {moral.title}")
  }

  is_behind = place != model.save
  expect says_moved_on(tab) == is_behind
  if not is_behind {
    if not is_finale { model.save.lessons.push(moral) }
    model.save.is_new_night = is_finale
  }

  model.tabs[index] = model.save
  wait(1s)
  if is_behind or not is_finale { tab.click(css("#go-on")) }
  wait(1s)
}

fn expect_at(tab: BrowserTab, place: Bookmark) {
  night = resume(place)
  heading = if night.is_over() { "Finale" } else { "Scene {night.acts.size} of 7" }
  expect tab.texts(css("hgroup .eyebrow")) == [heading]
  expect knowers(tab) == Refrain.all.map(it => Int(night.audience.voices(it)))
}

fn reload(tab: BrowserTab) {
  tab.reload()
  tab.click(css("#go-on"))
  wait(1s)
}

test "however two tabs take turns, neither replaces the other's night unasked" {
  set_time_limit(5m)
  var dice = random.new(each(0..10))

  // They start in the last scene, so that a few steps reach a finale and the nights after it.
  start = Bookmark { lessons: night_a[..6], is_new_night: false }
  tabs = [open_saved(start.lessons), open_tab("/")]
  for tab in tabs { tab.click("Carry on with scene 7") }

  var model = Model { tabs: [start, start], save: start }
  for _ in 0..20 {
    index = dice.below(2)
    tab = tabs[index]
    match dice.below(12) {
      0 => {
        if model.tabs[index].lessons.is_empty() and model.save.lessons.is_empty() { continue }
        send_home(tab)
        model.save = Bookmark {}
        model.tabs[index] = model.save
      }
      1 => {
        reload(tab)
        model.tabs[index] = model.save
      }
      2 | 3 => tab.click("Mute")
      else => make_move(tab, edit model, index, Refrain.all[dice.below(6)])
    }

    for i, each_tab in tabs { expect_at(each_tab, model.tabs[i]) }
  }

  for tab in tabs {
    reload(tab)
    expect_at(tab, model.save)
  }
}
