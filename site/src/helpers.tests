// The nights, steps and questions that the tests share.
import test_tabs { BrowserTab, css, open_blank_tab, open_tab, wait }
import ./audience { Audience }
import ./notes { Note }
import ./refrain { Refrain }
import ./script/ending { Ending }
import ./script/plot { Episode }
import ./sound/mix { Clip, Sound }
import ./sound/speakers { Speakers }

// Speakers that make no sound, so that a test doesn't need a real browser.
pub data Ears {}

pub Ears is Speakers {
  fn play(self, _sounds: [Sound]) {}
  fn set_muted(self, _is_muted: Bool) {}
}

// How many times the speakers have been told what to play.
pub fn times_played() -> Int { Speakers.play.calls.size }

pub fn last_sounds() -> List<Sound> { Speakers.play.calls[times_played() - 1].args.sounds }

pub fn last_heard() -> List<Clip> { last_sounds().map(sound => sound.clip) }

// All that the speakers have been given, after the first `count` times.
pub fn heard_since(count: Int) -> List<List<Clip>> {
  Speakers.play.calls[count..].map(call => call.args.sounds.map(sound => sound.clip))
}

// Each time that the speakers have been told whether they're muted, the first as the page opens.
pub fn mutings() -> List<Bool> { Speakers.set_muted.calls.map(call => call.args.is_muted) }

pub const pride_words =
  "Stand tall, and call the lightning down. Make no great show before the town."

// It ends in "A Calm Morning", with 100 people who know pride and 95 who know kin.
pub const night_a: List<Refrain> = [:pride, :pride, :pride, :pride, :blood, :blood, :blood]

// It ends the same way, by "The Offer" and "The Storm", and all six refrains survive.
// Worked by hand, the audience after each scene is:
//   1. pride 35
//   2. pride 70, having sung it
//   3. pride 65, oath 25
//   4. pride 60, oath 20, truth 25, since an unsworn oath fits the door only fairly well
//   5. pride 70, oath 15, truth 20, patience 35
//   6. pride 80, oath 10, truth 15, patience 30, blood 25
//   7. pride 90, oath 5, truth 10, patience 40, blood 35, mercy 25
pub const night_b: List<Refrain> = [:pride, :pride, :oath, :truth, :patience, :blood, :mercy]

// An audience that has heard these morals, none of them apt, and has sung nothing itself.
pub fn taught(morals: [Refrain]) -> Audience {
  var audience = Audience()
  for moral in morals { audience.hear([], moral, false) }

  audience
}

pub fn open_play() -> BrowserTab {
  tab = open_tab("/")
  tab.click("Raise the curtain")
  tab
}

// A save with these morals and endings. It's written out here, and not by the page's own types, so
// that a change to what they read fails a test. `more` has any other fields, such as `"a":true`.
pub fn save_text(morals: [Refrain], endings: [Ending] = [], more: [Str] = []) -> Text {
  lessons = morals.map(it => quoted(it.name)).join(",")
  seen = endings.map(it => quoted(it.name)).join(",")
  rest = more.map(it => ",{it}").join("")
  `{"lessons":[` + lessons + `],"endings":[` + seen + `]` + rest + `}`
}

// A prompt book with these notes, which is written out for the same reason.
pub fn book_text(notes: [Note]) -> Text { `{"taken":[` + notes.map(note_text).join(",") + `]}` }

fn note_text(note: Note) -> Text {
  topic = match note.topic {
    :leaning => quoted("leaning")
    :fit(refrain) => `{"fit":` + quoted(refrain.name) + `}`
    :line(refrain) => `{"line":` + quoted(refrain.name) + `}`
  }

  (episode, version) = (quoted(note.episode.name), quoted(note.version.name))
  `{"episode":` + episode + `,"topic":` + topic + `,"version":` + version + `}`
}

fn quoted(name: Str) -> Text { "\"{name}\"" }

// Opens the page on a save. A tab with a `window` of its own has to run in Chromium, so it draws
// few frames.
pub fn open_saved(
  morals: [Refrain],
  endings: [Ending] = [],
  more: [Str] = [],
  window: (Int, Int)? = none,
) -> BrowserTab {
  tab = open_blank_tab()
  if window is some((width, height)) {
    tab.resize(width, height)
    tab.set_frame_rate(2)
  }

  tab.store(:local, "playhouse", save_text(morals, endings: endings, more: more))
  tab.visit("/")
  tab
}

// How many people the songbook says know each refrain, in its own order.
pub fn knowers(tab: BrowserTab) -> List<Int> {
  tab.texts(css(".fame")).map(it => if it == "Nobody knows it" {
    0
  } else {
    it.cut(' ').0.to_int() else panic("it begins with a number")
  })
}

// Goes from a scene's opening to its decision.
pub fn hear_decision(tab: BrowserTab) {
  tab.click("Listen to the house")
  if not tab.is_visible("Choose a moral") { tab.click(css("#go-on")) }
}

// Plays a scene for each moral, and goes on to whatever follows the last.
pub fn play(tab: BrowserTab, morals: [Refrain]) {
  for moral in morals {
    hear_decision(tab)
    tab.click("Sing {moral.title}")
    tab.click(css("#go-on"))
  }
}

// The finale's buttons take no click until there's been a pause.
pub fn next_night(tab: BrowserTab) {
  wait(1s)
  tab.click("Same audience, next night")
}

pub fn send_home(tab: BrowserTab) {
  tab.click("Start over")
  wait(1s)
  tab.click("Send them home")
  wait(1s)
}

// Holds a key down until it has repeated three times.
pub fn hold(tab: BrowserTab, key: Str) {
  tab.key_down(key)
  for _ in 0..3 { tab.key_repeat(key) }

  tab.key_up(key)
}

pub fn is_muted(tab: BrowserTab) -> Bool {
  pressed = tab.attribute("Mute", "aria-pressed")
  expect pressed == "true" or pressed == "false"
  pressed == "true"
}

// Opens the prompt book, flips its switch, and closes it again.
pub fn flip_forecasts(tab: BrowserTab) {
  tab.press("b")
  tab.click("Forecasts")
  tab.press("escape")
}

// Opens the prompt book, reads these parts of it, and closes it again.
pub fn read_book(tab: BrowserTab, parts: Str) -> List<Text> {
  tab.press("b")
  texts = tab.texts(css(".prompt-book {parts}"))
  tab.press("escape")
  texts
}

pub fn read_page(tab: BrowserTab, episode: Episode, parts: Str) -> List<Text> {
  read_book(tab, ".leaf:nth-of-type({Int(episode) + 1}) {parts}")
}

// What a page says of one refrain.
pub fn read_notes(tab: BrowserTab, episode: Episode, refrain: Refrain) -> List<Text> {
  read_page(tab, episode, ".entry:nth-child({Int(refrain) + 1}) dd")
}

// What each card says will be done, in the songbook's order.
pub fn forecasts(tab: BrowserTab) -> List<Text> { tab.texts(css(".forecast > *")) }
