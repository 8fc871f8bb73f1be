// Tests of several tabs that share one save.
import test_tabs { BrowserTab, css, open_tab, wait }
import ./performance { Bookmark, resume }
import ./playing { Ears, hear_decision, knowers, night_a, open_play, open_saved, play }
import ./refrain { Refrain }
import ./sound/speakers { Speakers }

with test_tabs, Speakers = Ears {}

fn says_moved_on(tab: BrowserTab) -> Bool {
  tab.is_visible("Your audience has moved on in another tab.")
}

test "a moral in a tab that's behind is dropped, and the tab catches up" {
  first = open_play()
  play(first, [:pride])
  second = open_tab("/")
  second.click("Carry on with scene 2")
  play(second, [:mercy; 3])
  save = second.stored(:local, "playhouse")

  hear_decision(first)
  first.click("Sing Keep your word")
  expect first.stored(:local, "playhouse") == save
  expect says_moved_on(first) and first.is_focused("Carry on with scene 5")
  expect knowers(first) == [35, 0, 0, 85, 0, 0]
  for tab in [first, second] {
    tab.reload()
    expect tab.is_visible("Carry on with scene 5") and not says_moved_on(tab)
    expect knowers(tab) == [35, 0, 0, 85, 0, 0]
  }
}

// A move is the moral, or at a finale the next night.
type Step = move(Refrain) | move_twice(Refrain) | mute | reload | send_home

// A plain model of the tabs, which knows where each of them is, and where the save is.
data Model { tabs: List<Bookmark>, save: Bookmark }

fn make_move(tab: BrowserTab, edit model: Model, index: Int, moral: Refrain) {
  place = copy model.tabs[index]
  is_finale = resume(place).is_over()
  if is_finale {
    tab.click("Same audience, next night")
  } else {
    hear_decision(tab)
    tab.click("Sing {moral.title}")
  }

  is_behind = place != model.save
  expect says_moved_on(tab) == is_behind
  if not is_behind {
    if not is_finale { model.save.lessons.push(moral) }
    model.save.is_new_night = is_finale
  }

  model.tabs[index] = model.save
  wait(1s)
  if is_behind or not is_finale { tab.click(css("#go-on")) }
  wait(1s)
}

fn expect_at(tab: BrowserTab, place: Bookmark) {
  night = resume(place)
  heading = if night.is_over() { "Finale" } else { "Scene {night.acts.size} of 7" }
  expect tab.texts(css("hgroup .eyebrow")) == [heading]
  expect knowers(tab) == Refrain.all.map(it => Int(night.audience.voices(it)))
}

fn reload(tab: BrowserTab) {
  tab.reload()
  tab.click(css("#go-on"))
  wait(1s)
}

test "however two tabs take turns, neither replaces the other's night unasked" (
  steps: [(Bool, Step); 8],
) {
  set_time_limit(5m)

  // They start in the last scene, so that a few steps reach a finale and the nights after it.
  start = Bookmark { lessons: night_a[..6], is_new_night: false }
  tabs = [open_saved(start.lessons), open_tab("/")]
  for tab in tabs { tab.click("Carry on with scene 7") }

  var model = Model { tabs: [start, start], save: start }
  for (is_first, step) in steps {
    index = if is_first { 0 } else { 1 }
    tab = tabs[index]
    match step {
      :move(moral) => make_move(tab, edit model, index, moral)
      :move_twice(moral) => for _ in 0..2 { make_move(tab, edit model, index, moral) }
      :mute => tab.click("Mute")
      :reload => {
        reload(tab)
        model.tabs[index] = model.save
      }
      :send_home => {
        if model.tabs[index].lessons.is_empty() and model.save.lessons.is_empty() { continue }
        tab.click("Start over")
        wait(1s)
        tab.click("Send them home")
        wait(1s)
        model.save = Bookmark {}
        model.tabs[index] = model.save
      }
    }

    for i, each_tab in tabs { expect_at(each_tab, model.tabs[i]) }
  }

  for tab in tabs {
    reload(tab)
    expect_at(tab, model.save)
  }
}
