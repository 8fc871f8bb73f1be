// Compares the play with a plain model of README.md's rules. They share only the script, so don't
// have the model call the rules' code or use its constants.
import test_tabs { BrowserTab, css, wait }
import ./forecast { forecast_for }
import ./notes { Notes }
import ./pages { page_for }
import ./helpers { Ears, last_heard, open_play }
import ./refrain { Refrain }
import ./scene { Choice, Cue, Deed, Fit }
import ./script/ending { ending_after }
import ./script/plot { Episode }
import ./show { Show }
import ./performance { Bookmark }
import ./sound/mix { Clip }
import ./sound/speakers { Speakers }
import ./score

data Model { knowers: List<Int> = [0, 0, 0, 0, 0, 0], deeds: List<Deed> = [] }

// What the model expects of the scene that's next.
data Forecast { songs: List<Refrain>, late: List<Refrain>, weights: List<Int>, choice: Choice }

table times(fit: Fit) -> Int {
  :loose   => 1
  :fair    => 2
  :perfect => 3
}

fn Model.weight(self, cue: Cue) -> Int { @knowers[Int(cue.refrain)] * times(cue.fit) }

fn Model.forecast(self) -> Forecast {
  scene = plot.scene_after(@deeds)
  var songs = List<Refrain>(), staying = Int(scene.resolve), changing = 0
  for weight in reverse 75..=300 {
    for cue in scene.cues {
      if @weight(cue) != weight or songs.size == 2 { continue }
      songs.push(cue.refrain)
      if cue.toward == scene.leaning.deed { staying += weight } else { changing += weight }
    }
  }

  choice = if changing > staying { scene.other } else { scene.leaning }
  late = [choice.moral].filter(it => @knowers[Int(it)] >= 25 and not songs.has(it))
  Forecast { songs, late, weights: [staying, changing], choice }
}

fn Model.sing(edit self, moral: Refrain) {
  scene = @forecast()
  for i, refrain in Refrain.all {
    var change = 0
    if refrain == moral {
      change += if moral == scene.choice.moral { 35 } else { 25 }
    }

    if scene.songs.has(refrain) or scene.late.has(refrain) { change += 10 }
    @knowers[i] = (@knowers[i] + (if change == 0 { -5 } else { change })).clamp(0, 100)
  }

  @deeds.push(scene.choice.deed)
}

fn Model.is_over(self) -> Bool { @deeds.any(deed => ending_after(deed) is not none) }

fn Model.come_back(edit self) {
  @knowers = @knowers.map(count => count / 2)
  @deeds.clear()
}

// The survivors, in the order that they come in.
fn Model.finale(self) -> List<Refrain> {
  var order = List<Refrain>()
  for count in 1..=100 {
    order += Refrain.all.filter(it => @knowers[Int(it)] == count)
  }

  order
}

fn scored(show: Show) -> List<Refrain> {
  score.rounds_for(show).last()?.parts.map(part => part.refrain) else []
}

test "the rules agree with the model, night after night" (morals: [Refrain; 24]) {
  var show = Show(Bookmark {}), model = Model {}
  show.advance()
  for moral in morals {
    expect Show(show.night.bookmark()).night == show.night
    scene = model.forecast()
    show.advance()
    if not scene.songs.is_empty() {
      expect show.beat == :songs and scored(show) == scene.songs
      show.advance()
    }

    expect show.beat == :decision and scored(show) == scene.late
    expect show.act().choice() == scene.choice
    show.sing(moral)
    model.sing(moral)
    expect Refrain.all.map(it => Int(show.night.audience.voices(it))) == model.knowers
    show.advance()
    if model.is_over() {
      expect show.beat == :finale and scored(show) == model.finale()
      show.play_again()
      model.come_back()
    }
  }
}

// The model's prompt book holds what was seen, and knows nothing of versions. A note applies on any
// night when it's true.
type Fact =
  | leans(title: Text, toward: Deed, resolve: u8)
  | fits(title: Text, refrain: Refrain, how: (Fit, Deed)?)
  | says(title: Text, refrain: Refrain, how: (Fit, Deed)?, line: Text)

// What the next scene's decision shows. The leaning comes first.
fn Model.facts(self) -> List<Fact> {
  scene = plot.scene_after(@deeds)
  songs = @forecast().songs
  var facts: List<Fact> = [:leans(scene.title, scene.leaning.deed, scene.resolve)]
  for i, refrain in Refrain.all {
    cue = scene.cues.first_where(it => it.refrain == refrain)
    how = cue.map(it => (it.fit, it.toward))
    if @knowers[i] >= 25 { facts.push(:fits(scene.title, refrain, how)) }
    if songs.has(refrain) and cue is some(sung) {
      facts.push(:says(scene.title, refrain, how, sung.thought))
    }
  }

  facts
}

fn facts_on_pages(notes: Notes) -> List<Fact> {
  var facts = List<Fact>()
  for page in Episode.all.filter_map(episode => page_for(notes, [], episode)) {
    for it in page.leanings { facts.push(:leans(page.title, it.toward, it.resolve)) }

    for it in page.remarks {
      how = it.urge.map(urge => (urge.fit, urge.toward))
      facts.push(:fits(page.title, it.refrain, how))
      if it.line is some(line) { facts.push(:says(page.title, it.refrain, how, line)) }
    }
  }

  facts
}

fn expect_forecasts(notes: Notes, show: Show, model: Model, seen: Set<Fact>) {
  for moral in Refrain.all {
    var then = copy model
    then.sing(moral)
    said = forecast_for(notes, show, moral)
    if then.is_over() or not seen.has(then.facts()[0]) {
      expect said is none
    } else if then.facts().any(fact => fact is :fits(_, _, _) and not seen.has(fact)) {
      expect said == some(:cannot_tell)
    } else {
      expect said
        == some(:will_do(plot.scene_after(then.deeds).decider, then.forecast().choice.deed))
    }
  }
}

test "the pages and the forecasts agree with the model" (audiences: [[Refrain; 16]; 3]) {
  set_time_limit(5m)
  var notes = Notes(), recalled = Notes(), seen = Set<Fact>()
  for morals in audiences {
    var show = Show(Bookmark {}), model = Model {}
    for moral in morals {
      while show.beat != :decision {
        show.play_again()
        show.advance()
        notes.watch(show)
      }

      seen.extend(model.facts())
      written = facts_on_pages(notes)
      expect written.size == seen.size and Set.of(written) == seen
      expect_forecasts(notes, show, model, seen)
      show.sing(moral)
      model.sing(moral)
      if model.is_over() { model.come_back() }
    }

    recalled.recall(morals)
    expect recalled == notes
  }
}

// Checks that the speakers and the surtitles have just these refrains, and that the house has each.
fn expect_sung(tab: BrowserTab, model: Model, refrains: [Refrain]) {
  expect last_heard().filter(it => it is :song(_, _)) == refrains.map(it => Clip.song(it, :crowd))
  expect tab.texts(css("figcaption p"))
    == refrains.map(it => "{model.knowers[Int(it)]} voices {it.words()}")
  expect tab.count(css(".spectator.singing"))
    == refrains.sum(it => tab.count(css(".spectator.singing.{it.name}")))
  expect tab.count(css(".spectator.singing"))
    >= (refrains.map(it => model.knowers[Int(it)]).max() else 0)
}

// Between them, these reach every scene. The last two go on to nights that end at the feast.
const plays: List<List<Refrain>> = [
  [:truth, :oath, :mercy, :blood, :truth, :patience, :oath, :pride, :pride],
  [:truth, :blood, :mercy, :blood, :patience, :blood, :truth, :oath, :oath],
  [:mercy, :truth, :mercy, :truth, :pride, :oath, :blood, :patience, :blood],
  [:pride, :patience, :pride, :patience, :blood, :oath, :pride, :mercy, :truth],
  [:pride, :pride, :pride, :pride, :blood, :blood, :blood, :blood, :pride, :oath],
]

test "the page agrees with the model, with or without reloads" with test_tabs, Speakers = Ears {} {
  set_time_limit(5m)
  (morals, is_reloading) = (each(plays), each(false, true))
  tab = open_play()
  var model = Model {}
  for moral in morals {
    if is_reloading {
      tab.reload()
      tab.click(css("#go-on"))
    }

    expect tab.texts(css("hgroup .eyebrow")) == ["Scene {model.deeds.size + 1} of 7"]
    expect_sung(tab, model, [])
    scene = model.forecast()
    tab.click("Listen to the house")
    if not scene.songs.is_empty() {
      expect_sung(tab, model, scene.songs)
      expect tab.count(css(".chosen")) == 0 and tab.count(css(".outcome")) == 0
      tab.click(css("#go-on"))
    }

    expect_sung(tab, model, scene.late)
    expect tab.texts(css(".heard .aside b")) == scene.songs.map(it => Text(it.title))
    expect tab.texts(css(".weight")) == scene.weights.map(it => "{it}")
    expect tab.texts(css(".chosen .deed")) == ["{scene.choice.label} (chosen)"]
    tab.click("Sing {moral.title}")
    model.sing(moral)
    expect tab.texts(css(".fame")).map(it => it.cut(' ').0.to_int() else 0) == model.knowers
    expect tab.texts(css(".chosen .deed")) == ["{scene.choice.label} (chosen)"]
    tab.click(css("#go-on"))
    if model.is_over() {
      wait(1m)
      expect tab.texts(css(".lyric")) == model.finale().map(it => it.words())
      tab.click("Same audience, next night")
      model.come_back()
    }
  }
}
