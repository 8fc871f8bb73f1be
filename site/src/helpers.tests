// The nights, steps and questions that the tests share.
import test_tabs { BrowserTab, css, open_blank_tab, open_tab, wait }
import ./refrain { Refrain }
import ./script/plot { Episode }
import ./sound/mix { Sound }
import ./sound/speakers { Speakers }

// Speakers that make no sound, so that a test doesn't need a real browser.
pub data Ears {}

pub Ears is Speakers {
  fn play(self, _sounds: [Sound]) {}
  fn set_muted(self, _is_muted: Bool) {}
}

// It ends in "A Calm Morning", with 100 people who know pride and 95 who know kin.
pub const night_a: List<Refrain> = [:pride, :pride, :pride, :pride, :blood, :blood, :blood]

// It ends the same way, by "The Offer" and "The Storm", and teaches all six refrains.
pub const night_b: List<Refrain> = [:pride, :pride, :oath, :truth, :patience, :blood, :mercy]

pub fn open_play() -> BrowserTab {
  tab = open_tab("/")
  tab.click("Raise the curtain")
  tab
}

// Opens the page on a save that holds these morals.
pub fn open_saved(morals: [Refrain], endings: Str = "") -> BrowserTab {
  lessons = morals.map(it => "\"{it.name}\"").join(",")
  tab = open_blank_tab()
  tab.store(:local, "playhouse", `{"lessons":[` + lessons + `],"endings":[` + endings + `]}`)
  tab.visit("/")
  tab
}

// How many people the songbook says know each refrain, in its own order.
pub fn knowers(tab: BrowserTab) -> List<Int> {
  tab.texts(css(".fame")).map(it => if it == "Nobody knows it" {
    0
  } else {
    it.cut(' ').0.to_int() else panic("it begins with a number")
  })
}

// Goes from a scene's opening to its decision.
pub fn hear_decision(tab: BrowserTab) {
  tab.click("Listen to the house")
  if not tab.is_visible("Choose a moral") { tab.click(css("#go-on")) }
}

// Plays a scene for each moral, and goes on to whatever follows the last.
pub fn play(tab: BrowserTab, morals: [Refrain]) {
  for moral in morals {
    hear_decision(tab)
    tab.click("Sing {moral.title}")
    tab.click(css("#go-on"))
  }
}

// The finale's buttons take no click until there's been a pause.
pub fn next_night(tab: BrowserTab) {
  wait(1s)
  tab.click("Same audience, next night")
}

pub fn send_home(tab: BrowserTab) {
  tab.click("Start over")
  wait(1s)
  tab.click("Send them home")
  wait(1s)
}

// Opens the prompt book, reads these parts of it, and closes it again.
pub fn read_book(tab: BrowserTab, parts: Str) -> List<Text> {
  tab.press("b")
  texts = tab.texts(css(".prompt-book {parts}"))
  tab.press("escape")
  texts
}

pub fn read_page(tab: BrowserTab, episode: Episode, parts: Str) -> List<Text> {
  read_book(tab, ".leaf:nth-of-type({Int(episode) + 1}) {parts}")
}

// What a page says of one refrain.
pub fn read_notes(tab: BrowserTab, episode: Episode, refrain: Refrain) -> List<Text> {
  read_page(tab, episode, ".entry:nth-child({Int(refrain) + 1}) dd")
}

// What each card says will be done, in the songbook's order.
pub fn forecasts(tab: BrowserTab) -> List<Text> { tab.texts(css(".forecast > *")) }
