// Tests of the finale, and of where its buttons lead.
import test_tabs { css, wait }
import ./helpers {
  Ears, hear_decision, last_heard, last_sounds, next_night, night_b, open_play, play,
}
import ./refrain { Refrain }
import ./sound/speakers { Speakers }

with test_tabs, Speakers = Ears {}

test "the finale tells how the songs caused the ending" {
  tab = open_play()
  play(tab, night_b)
  expect tab.texts(css("h2")) == ["A Calm Morning"]
  expect tab.texts(css(".chronicle li")) == [
    "Theron: Take the lamp's oil",
    "Theron: Only send him away, swayed by Against pride",
    "Melitta: Keep the king's secret",
    "Ione: Bolt the door",
    "Lykos: Go home alone, swayed by Against pride",
    "Theron: Say nothing, swayed by Against pride",
    "Theron: Stay on the shore",
  ]
  expect tab.texts(css(".otherwise"))
    == ["Had nobody sung at all, the ending would have been The Open Door."]
}

test "the finale adds a surviving refrain with each round, in sight and in sound" {
  tab = open_play()
  play(tab, night_b)
  expect tab.texts(css("figcaption small")) == ["5 voices"]
  wait(8s)
  expect tab.texts(css("figcaption small")) == ["5 voices", "10 voices"]
  wait(31s)
  order: List<Refrain> = [:oath, :truth, :mercy, :blood, :patience, :pride]
  expect tab.texts(css(".singing .lyric")) == order.map(refrain => refrain.words())

  sounds = last_sounds()
  round_starts: List<Text> = ["0.00", "7.68", "15.36", "23.04", "30.72", "38.40"]
  for i, refrain in order {
    starts = sounds.filter(it => it.clip == :song(refrain, :crowd)).map(it => it.at.to_fixed(2))
    expect starts == round_starts[i..]
  }

  wait(8s)
  expect tab.count(css(".singing")) == 0 and tab.count(css(".lyric")) == 6
  tab.click("Hear the finale again")
  expect tab.texts(css(".singing small")) == ["5 voices"]
}

test "the same audience remembers its songs, and can stop the tragedy before it starts" {
  tab = open_play()

  // With pride in place of mercy at the end, everyone knows it.
  play(tab, night_b[..6] + [:pride])
  next_night(tab)
  expect tab.has_text("Sing Against pride", "50 know the words")
  expect tab.has_text("Sing Keep your word", "2 half remember it")
  hear_decision(tab)
  expect tab.texts(css(".omen")) == ["The play is over. Your last moral goes into the finale."]
  tab.click("Sing Against pride")
  tab.click("On to the finale")
  expect tab.texts(css("h2")) == ["No Tragedy Tonight"]

  // The oath's last two voices have forgotten it, and so have truth's last five.
  wait(1m)
  expect tab.count(css(".lyric")) == 3
  expect not tab.texts(css(".lyric")).has(Refrain.oath.words())
}

test "a new audience knows nothing, and the finale stops for it" {
  tab = open_play()
  play(tab, night_b)
  wait(1s)
  tab.click("New audience")
  tab.click("Send them home")
  expect tab.count(css(".spectator.untaught")) == 100 and tab.count(css(".lyric")) == 0
  expect tab.is_focused("Listen to the house")
  hear_decision(tab)
  expect tab.texts(css(".omen"))
    == ["Coming next: A grieving man is about to say something in anger."]
}

test "the last chord is major only if the ending has some hope in it" {
  // Mercy lets Lykos in and then gives him up, but it pardons him too.
  (moral, title, is_major) =
    each((Refrain.pride, "A Calm Morning", false), (Refrain.mercy, "Two Old Men", true))
  tab = open_play()
  play(tab, [moral; 7])
  expect tab.texts(css("h2")) == [title]
  expect last_heard().last() == :strum(is_major)
}

test "the finale credits a song that held someone firm" {
  tab = open_play()
  play(tab, [:truth, :oath, :oath, :oath, :oath, :oath, :oath])
  expect tab.texts(css(".chronicle li"))[2]
    == "Melitta: Keep the king's secret, held firm by Keep your word"
}

test "a night of one refrain can sway two deeds, and still end as it would have in silence" {
  tab = open_play()
  play(tab, [:truth; 7])
  expect tab.texts(css("h2")) == ["The Open Door"]
  expect tab.has_text(css("article"), "The audience takes up the 1 refrain that it still remembers")
  expect tab.texts(css("article p")).last()
    == "Had nobody sung at all, it would have ended just the same."
  expect tab.texts(css(".chronicle li")).filter(it => it.contains("swayed by")) == [
    "Melitta: Tell Ione everything, swayed by Tell the truth",
    "Ione: Bolt the door, swayed by Tell the truth",
  ]
}
