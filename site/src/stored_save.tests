// Tests of keeping the place in the play and the endings, through reloads and old or damaged saves.
import test_tabs { css, open_blank_tab, wait }
import ./helpers {
  Ears, hear_decision, is_muted, mutings, next_night, night_a, open_play, open_saved, play,
}
import ./refrain { Refrain }
import ./sound/speakers { Speakers }

with test_tabs, Speakers = Ears {}

test "after a reload, the play carries on with the same audience" {
  tab = open_play()
  play(tab, [:pride, :pride])
  tab.click("Mute")
  tab.reload()
  tab.click("Carry on with scene 3")
  expect tab.texts(css("h2")) == ["The Keeper"]
  expect tab.has_text("Sing Against pride", "70 know the words")
  expect mutings().last() == true
}

test "a reload finds the finale, or the second night" {
  tab = open_play()
  play(tab, [:mercy; 7])
  tab.reload()
  tab.click("Back to the finale")
  next_night(tab)
  play(tab, [:oath])
  tab.reload()
  tab.click("Carry on with scene 2")

  // Half of the 100 remembered it, and 10 more joined in at the feast.
  expect tab.has_text("Sing Show mercy", "60 know the words")
}

test "a reload in the first scene of a second night stays in that night" {
  tab = open_play()
  play(tab, [:mercy; 7])
  next_night(tab)
  hear_decision(tab)
  tab.reload()
  expect tab.texts(css("#go-on")) == ["Raise the curtain"] and tab.is_visible(css(".returning"))
  tab.click("Raise the curtain")
  expect tab.texts(css("hgroup > *")) == ["Scene 1 of 7", "The Feast"]
  expect tab.has_text("Sing Show mercy", "50 know the words")

  // The second night has a finale of its own to go back to.
  play(tab, [:mercy; 7])
  tab.reload()
  expect tab.texts(css("#go-on")) == ["Back to the finale"]
}

test "a save that doesn't say whether a night is new still finds its place" {
  (count, label) =
    each((2, "Carry on with scene 3"), (7, "Back to the finale"), (8, "Carry on with scene 2"))
  tab = open_saved(List.filled(count, Refrain.mercy), more: [`"is_muted":false`])
  expect tab.texts(css("#go-on")) == [label]
}

test "a save that's been edited can't start a new night in the middle of one" {
  tab = open_saved([:pride], more: [`"is_new_night":true`])
  expect tab.texts(css("#go-on")) == ["Carry on with scene 2"]
}

test "an ending is listed once it's been reached, and only once" {
  tab = open_play()
  play(tab, [:pride; 6])
  expect tab.is_visible("Endings 0/9")
  play(tab, [:pride])
  wait(1s)
  tab.click("New audience")
  tab.click("Send them home")
  play(tab, [:pride; 7])
  tab.click("Endings 1/9")
  expect tab.texts(css(".endings .seen")) == ["A Calm Morning A king stays dry."]
  expect tab.count(css(".endings b", text: "Not yet seen")) == 8
}

test "starting over asks first, and stays done after a reload" {
  tab = open_play()
  expect tab.is_disabled("Start over")
  play(tab, [:blood])
  tab.click("Start over")
  tab.press("escape")
  expect tab.texts(css("h2")) == ["The Wreck"]
  tab.click("Start over")
  tab.click("Send them home")
  expect tab.texts(css("h2")) == ["The Feast"]
  tab.reload()
  expect tab.is_visible("Raise the curtain") and tab.count(css(".spectator.untaught")) == 100
}

test "a save that can't be read gives a new play" {
  tab = open_blank_tab()
  tab.store(:local, "playhouse", `{"lessons":["envy"]}`)
  tab.visit("/")
  expect tab.is_visible("Raise the curtain")
}

test "the play can be played and muted when storage is full" {
  tab = open_play()
  tab.set_storage_full(true)
  play(tab, [:pride])
  tab.click("Mute")
  expect tab.texts(css("h2")) == ["The Wreck"] and is_muted(tab)
}

test "whatever finale a save leads to, the ending that's shown is the one that's listed" {
  moral = each(Refrain.all)
  tab = open_saved(if each(false, true) { night_a + [moral] } else { List.filled(7, moral) })
  tab.click("Back to the finale")
  shown = tab.texts(css("h2"))
  tab.click("Endings 1/9")
  expect tab.texts(css(".endings .seen b")) == shown
}
