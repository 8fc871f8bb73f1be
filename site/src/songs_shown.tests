// Tests of what the page shows while someone sings.
import test_tabs { css, wait }
import ./helpers { Ears, hear_decision, open_play, play, pride_words }
import ./sound/speakers { Speakers }

with test_tabs, Speakers = Ears {}

test "the audience sings the words that the chorus sang, in just the seats that know them" {
  tab = open_play()
  hear_decision(tab)
  expect tab.count(css(".spectator.untaught")) == 100 and tab.count(css("figcaption p")) == 0
  tab.click("Sing Against pride")
  expect tab.texts(css("figcaption p")) == ["Chorus {pride_words}"]
  expect tab.count(css(".chorus.singing")) == 1 and tab.count(css(".spectator.singing")) == 0
  expect tab.count(css(".spectator.pride")) == 35

  tab.click("Next scene")
  expect tab.count(css(".singing")) == 0 and tab.count(css("figcaption p")) == 0
  tab.click("Listen to the house")
  expect tab.texts(css("figcaption p")) == ["35 voices {pride_words}"]
  expect tab.count(css(".chorus.singing")) == 0 and tab.count(css(".spectator.singing")) == 35
}

test "a song lasts for one round, and its words stay up afterward" {
  tab = open_play()
  play(tab, [:pride])
  tab.click("Listen to the house")
  wait(7500ms)
  expect tab.count(css(".spectator.singing")) == 35
  wait(300ms)
  expect tab.count(css(".singing")) == 0 and tab.texts(css(".lyric")) == [pride_words]
}

test "a song that's cut short doesn't end the next one early" {
  tab = open_play()
  play(tab, [:pride])
  tab.click("Listen to the house")
  wait(5s)
  tab.click("Let Theron decide")
  tab.click("Sing Show mercy")
  wait(7s)
  expect tab.count(css(".chorus.singing")) == 1
}

test "a song that comes after the decision is said to be too late, and isn't on the scales" {
  tab = open_play()

  // Patience fits the search only loosely, but it is the moral of what Melitta does there.
  play(tab, [:patience, :pride, :mercy, :patience])
  hear_decision(tab)
  expect tab.texts(css(".late"))
    == ["The audience sings Against haste before you can, too late to change anything."]
  expect tab.texts(css(".weight")) == ["55", "0"]
  expect tab.texts(css(".verdict")) == ["Nobody sings, so Melitta decides alone."]

  // It was taught, sung back, left out once and taught again: 25 + 10 - 5 + 25.
  expect tab.count(css(".spectator.singing.patience")) == 55
}

test "each syllable lights up when its note is due" {
  tab = open_play()
  hear_decision(tab)
  tab.click("Sing Against pride")

  // "down" comes after 12 eighth notes, and "town" after 28.
  expect tab.attribute(css(".syllable", text: "down."), "style") == "animation-delay: 2880ms;"
  expect tab.attribute(css(".syllable", text: "town."), "style") == "animation-delay: 6720ms;"
}
