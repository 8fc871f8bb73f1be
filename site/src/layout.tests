// Tests of what's in sight, in windows of different sizes. They run in Chromium.
import test_tabs { BoundingBox, BrowserTab, css, wait }
import ./helpers {
  Ears, book_text, hear_decision, mutings, night_b, open_play, open_saved, play, send_home,
}
import ./notes { Note, Topic }
import ./refrain { Refrain }
import ./sound/speakers { Speakers }

with test_tabs, Speakers = Ears {}

// Opens the play in a window of this size, and goes to whatever follows these morals.
fn open_after(morals: [Refrain], width: Int, height: Int) -> BrowserTab {
  tab = open_saved(morals, window: (width, height))
  tab.click(css("#go-on"))
  wait(1s)
  tab
}

fn is_on_screen(box: BoundingBox, height: Int) -> Bool {
  box.y > -1.0 and box.y + box.height < F64(height) + 1.0
}

test "on a phone or a small laptop, a long scene's outcome is in sight and nothing spills sideways" {
  set_time_limit(120s)
  (width, height) = each((360, 740), (1024, 640))
  tab = open_play()
  tab.resize(width, height)
  play(tab, [:truth, :oath])
  hear_decision(tab)
  wait(1s)
  outcome = tab.bounding_box(css(".outcome"))
  expect outcome.y > 0.0
    and outcome.y + outcome.height <= tab.bounding_box(css(".play-text footer")).y
  expect not outcome.overlaps(tab.bounding_box(css(".theater")))
  expect not tab.overflows_horizontally(css("html"))
}

test "on a phone that's held sideways, the moral's words are in sight while it's sung" {
  set_time_limit(120s)
  (width, height) = each((844, 390), (915, 412))
  tab = open_after([:truth, :oath], width, height)
  hear_decision(tab)
  tab.click("Sing Show mercy")
  wait(1s)
  expect is_on_screen(tab.bounding_box(css(".singing .lyric")), height)
}

test "on a phone, the finale's words are in sight when it's heard again" {
  set_time_limit(120s)
  tab = open_after(night_b, 375, 553)
  tab.click("Hear the finale again")
  wait(1s)
  expect is_on_screen(tab.bounding_box(css(".singing .lyric")), 553)
}

// Phones both ways up, a laptop, and each corner at which the style sheets change the layout.
const windows: List<(Int, Int)> = [
  (320, 480),
  (375, 553),
  (568, 320),
  (932, 340),
  (896, 544),
  (896, 545),
  (897, 544),
  (897, 545),
  (1366, 650),
]

fn expect_in_sight(tab: BrowserTab, height: Int, target: Str, clear_of: [Str]) {
  for box in tab.bounding_boxes(css(target)) {
    expect is_on_screen(box, height)
    for other in clear_of { expect not box.overlaps(tab.bounding_box(css(other))) }
  }
}

fn expect_words(tab: BrowserTab, height: Int, count: Int) {
  expect tab.count(css(".singing .lyric")) == count
  expect_in_sight(tab, height, ".singing .lyric", [".play-text footer"])
  expect not tab.overflows_horizontally(css("html"))
}

test "in any window, all that's being sung is in sight, and so is the play's newest line" {
  set_time_limit(5m)
  (width, height) = each(windows)

  // The last scene has two songs, then a late one, and then the moral.
  tab = open_after(night_b[..6], width, height)
  for (button, songs, newest) in [
    ("Listen to the house", 2, ".option"),
    ("Let Theron decide", 1, ".late"),
    ("Sing Show mercy", 1, ".lesson"),
  ] {
    tab.click(button)
    wait(1s)
    expect_words(tab, height, songs)
    expect_in_sight(tab, height, newest, [".theater", ".play-text footer"])
    expect_in_sight(tab, height, "#go-on", [".theater"])
  }

  for button in ["On to the finale", "Hear the finale again"] {
    tab.click(button)
    wait(1s)
    expect_words(tab, height, 1)
    wait(39s)
    expect_words(tab, height, 6)
  }
}

test "on a phone, the help opens at its beginning" {
  set_time_limit(120s)
  tab = open_after([], 360, 640)
  tab.click("How it works")
  wait(1s)
  expect is_on_screen(tab.bounding_box(css("dialog h2")), 640)
}

test "in any window, each dialog opens at its beginning, and Escape goes back to the play" {
  set_time_limit(5m)
  (width, height) = each(windows)
  tab = open_after([:pride], width, height)
  for button in ["Prompt book", "Endings 0/9", "How it works", "Start over"] {
    tab.click(button)
    wait(1s)
    heading = tab.bounding_box(css("dialog h2"))
    expect is_on_screen(heading, height) and heading.y >= tab.bounding_box(css("dialog")).y
    tab.press("escape")
    wait(1s)
    expect tab.count(css("dialog")) == 0 and tab.is_focused(button)
  }
}

test "in any window, the prompt book opens with the next scene's page at its top" {
  set_time_limit(5m)
  (width, height) = each(windows)
  tab = open_after([], width, height)
  play(tab, night_b[..3])
  send_home(tab)
  hear_decision(tab)
  tab.press("b")
  wait(1s)
  top = tab.bounding_box(css(".leaves")).y
  expect (tab.bounding_box(css(".leaf:nth-of-type(2)")).y - top).abs() < 2.0
  expect_in_sight(tab, height, ".prompt-book footer > *", [".leaves"])
  for part in ["html", ".prompt-book", ".leaves"] {
    expect not tab.overflows_horizontally(css(part))
  }
}

test "in any window, each forecast can be read while the words being sung are in sight" {
  set_time_limit(5m)
  (width, height) = each(windows)

  // This second night has a late song in "The Wreck", and "The Keeper" has the longest forecasts.
  tab = open_after(night_b[..5] + [:patience, :mercy, :blood], width, height)
  topics = Refrain.all.map(it => Topic.fit(it)) + [Topic.leaning]
  notes = topics.map(topic => Note { episode: :keeper, topic, version: :always })
  tab.store(:local, "prompt-book", book_text(notes))
  hear_decision(tab)
  wait(1s)
  expect tab.count(css(".forecast b")) == 6
  tab.press("right")
  for key in List.filled(6, "tab") + List.filled(5, "shift+tab") {
    tab.press(key)
    wait(500ms)
    forecast = ".refrain:focus .forecast"
    expect tab.count(css(forecast)) == 1
    expect_in_sight(tab, height, forecast, [".theater", ".play-text footer"])
    expect not tab.overflows_horizontally(css(forecast))
    words = tab.bounding_box(css(".singing .lyric"))
    expect is_on_screen(words, height) and words.height >= 12.0
  }
}

// Checks that nothing of the target is hidden by the book's cover, or spills out of its page.
fn expect_on_page(tab: BrowserTab, target: Str) {
  leaves = tab.bounding_box(css(".leaves"))
  box = tab.bounding_box(css(target))
  expect box.y > leaves.y - 1.0 and box.y + box.height < leaves.y + leaves.height + 1.0
  expect box.x >= leaves.x and box.x + box.width <= leaves.x + leaves.width
  expect box.height >= 15.0 and not tab.overflows_horizontally(css(".leaves"))
}

test "on the smallest phone, a muted line is heard from the keyboard, with its words in sight" {
  set_time_limit(120s)
  tab = open_after([], 320, 480)
  tab.press("m")
  play(tab, [:pride])
  hear_decision(tab)
  tab.press("b")
  wait(1s)
  for key in ["tab", "enter"] { tab.press(key) }

  for _ in 0..15 {
    wait(500ms)
    expect tab.texts(css(".verse")) == [Refrain.pride.words()]
    expect_on_page(tab, ".verse")
    expect tab.is_focused("Stop: Against pride")
  }

  wait(500ms)
  expect tab.count(css(".verse")) == 0 and tab.is_focused("Hear it: Against pride")
  expect mutings() == [false, true]
}

test "in any window, the book's reason to wait, each button and its words can be read" {
  set_time_limit(5m)
  (width, height) = each(windows)
  tab = open_after(night_b, width, height)
  tab.press("b")
  wait(1s)
  expect tab.has_text(css("#play-first"), "The play comes first.")
  expect_in_sight(tab, height, "#play-first", [".leaves", ".prompt-book footer"])
  wait(46s)
  for _ in 0..5 {
    for key in ["tab", "space"] { tab.press(key) }

    wait(500ms)
    expect tab.texts(css(".leaf button:focus")) == ["Stop"]
    for part in [".leaf button:focus", ".verse"] { expect_on_page(tab, part) }
  }
}

test "in any window, a button at the very foot of the page brings its words into sight" {
  set_time_limit(5m)
  (width, height) = each(windows)
  tab = open_after(night_b[..5], width, height)
  tab.press("b")
  wait(1s)
  (leaves, button) = (css(".leaves"), css(".leaf:nth-of-type(6) button"))
  foot = tab.bounding_box(leaves).y + tab.bounding_box(leaves).height
  tab.scroll_by(leaves, 0.0, tab.bounding_box(button).y + tab.bounding_box(button).height - foot)
  wait(1s)
  tab.click(button)
  wait(500ms)
  for part in [".leaf:nth-of-type(6) button", ".verse"] { expect_on_page(tab, part) }
}

test "in any window, the book's word that nobody knows a song can be read with its button" {
  set_time_limit(5m)
  (width, height) = each(windows)
  tab = open_after(night_b[..2], width, height)
  send_home(tab)
  tab.press("b")
  wait(1s)
  (leaves, row) = (css(".leaves"), css(".reprise"))
  tab.scroll_by(leaves, 0.0, tab.bounding_box(row).y - F64(height / 3))
  wait(1s)
  for part in [".reprise button", ".unknown"] { expect_on_page(tab, part) }
}
