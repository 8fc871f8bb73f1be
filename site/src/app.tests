// Tests of playing a scene, and of what the page shows of it.
import test_tabs { BrowserTab, css, open_tab }
import ./helpers { Ears, hear_decision, knowers, open_play, play }
import ./sound/speakers { Speakers }

with test_tabs, Speakers = Ears {}

test "README.md's example runs as shown" {
  tab = open_tab("/")
  for button in ["Raise the curtain", "Listen to the house"] { tab.click(button) }

  expect tab.texts(css(".verdict")) == ["Nobody sings, so Theron decides alone."]
  tab.click("Sing Against pride")
  expect knowers(tab) == [35, 0, 0, 0, 0, 0]
  tab.click("Next scene")
  expect tab.texts(css("h2")) == ["The Wreck"]
  expect tab.texts(css(".deed"))[0] == "Swear to kill Lykos"
  expect tab.texts(css(".weight")) == ["70", "0"]
  tab.click("Listen to the house")
  expect tab.texts(css(".heard .aside")) == ["35 people sing Against pride, which fits perfectly."]
  expect tab.texts(css(".weight")) == ["70", "105"]
  tab.click("Let Theron decide")
  expect tab.texts(css(".verdict")) == ["The audience has changed Theron's mind."]
  expect tab.texts(css(".chosen .deed")) == ["Only send him away (chosen)"]
}

test "the first scene is decided in silence, and only then can the chorus sing" {
  tab = open_play()
  expect tab.texts(css("hgroup > *")) == ["Scene 1 of 7", "The Feast"]
  expect tab.is_disabled("Sing Against pride") and not tab.is_visible(css(".outcome"))
  tab.click("Listen to the house")
  expect tab.texts(css(".outcome p")) == [
    "Nobody sings, so Theron decides alone.",
    "The hall blazes like noon. Out on the headland, the harbor lamp goes dark.",
  ]
  expect tab.has_text("Sing Against pride", "suits this scene") and tab.count(css(".apt")) == 1
  tab.click("Sing Against pride")
  expect tab.texts(css(".lesson"))
    == ["Your chorus sings Against pride. Now 35 people know it, up from 0."]
  expect tab.texts(css("h2")) == ["The Feast"] and tab.is_disabled("Sing Against haste")
}

test "the audience sings a refrain back before the decision, and it tips the scales" {
  tab = open_play()
  play(tab, [:pride])
  expect tab.texts(css(".weight")) == ["70", "0"] and not tab.is_visible(css(".heard"))
  tab.click("Listen to the house")
  expect tab.texts(css(".heard .aside")) == ["35 people sing Against pride, which fits perfectly."]
  expect tab.texts(css(".weight")) == ["70", "105"] and not tab.is_visible(css(".chosen"))
  tab.click("Let Theron decide")
  expect tab.texts(css(".chosen .deed")) == ["Only send him away (chosen)"]
  expect tab.texts(css(".verdict")) == ["The audience has changed Theron's mind."]
}

test "a song that agrees with a character adds to their resolve" {
  tab = open_play()
  play(tab, [:oath])
  hear_decision(tab)
  expect tab.texts(css(".weight")) == ["145", "0"]
  expect tab.texts(css(".verdict")) == ["The singing doesn't change Theron's mind."]
}

test "two songs can push the same way" {
  tab = open_play()
  play(tab, [:truth, :blood])
  hear_decision(tab)
  expect tab.texts(css(".weight")) == ["60", "180"]
}

test "two songs can pull against each other" {
  tab = open_play()
  play(tab, [:truth, :oath])
  hear_decision(tab)
  expect tab.texts(css(".weight")) == ["135", "105"]
  expect tab.texts(css(".verdict")) == ["One song holds Melitta firm against the other."]
}

test "the songbook says how many people know each refrain" {
  tab = open_play()

  // Pride has an apt lesson, a plain one and one singing, and is then left out: 35 + 25 + 10 - 5.
  play(tab, [:pride, :pride, :mercy])
  expect tab.texts(css(".fame")) == [
    "65 know the words",
    "Nobody knows it",
    "Nobody knows it",
    "25 can hum it",
    "Nobody knows it",
    "Nobody knows it",
  ]
}

test "a moral reaches no more than the whole house" {
  tab = open_play()
  play(tab, [:pride; 3])
  expect tab.texts(css(".fame"))[0] == "95 can't stop singing it"
  for (title, lesson) in [
    ("The Knock", "Now 100 people know it, up from 95."),
    ("The Offer", "Everyone knew it already."),
  ] {
    hear_decision(tab)
    tab.click("Sing Against pride")
    expect tab.texts(css("h2")) == [title]
    expect tab.texts(css(".lesson")) == ["Your chorus sings Against pride. {lesson}"]
    tab.click("Next scene")
  }
}

test "the stage shows who is in the scene, and what they did" {
  tab = open_play()
  expect tab.texts(css(".figure text")) == ["Theron", "Melitta"] and tab.count(css(".flame")) == 1
  hear_decision(tab)

  // The four torches are lit, and the harbor lamp is out.
  expect tab.count(css(".flame")) == 4
  tab.click("Sing Against pride")
  tab.click("Next scene")
  expect tab.texts(css(".figure text")) == ["Theron", "Lykos"]
}

test "the bars are as long as the numbers beside them" {
  tab = open_play()
  play(tab, [:truth, :oath])
  tab.click("Listen to the house")

  // A full bar is 200. Her resolve is 60, the oath adds 75, and truth has 105 on the other side.
  expect width_of(tab, ".resolve") == "width: 30%"
  expect width_of(tab, ".option:first-of-type i:not(.resolve)") == "width: 37%"
  expect width_of(tab, ".option:last-of-type i") == "width: 52%"
  expect width_of(tab, "[aria-label='Sing Tell the truth'] .meter") == "width: 35%"
}

fn width_of(tab: BrowserTab, selector: Str) -> Text {
  (tab.attribute(css(selector), "style") else "").cut(';').0
}

test "the page stands up to random steps" {
  set_time_limit(120s)
  tab = open_play()
  tab.run_random_steps(60)
}
