// The four last scenes, of which a performance has one. In each, the apology decides which way the
// character leans.
import ../scene { Choice, Scene, cue, says }

pub fn sentence(has_knelt: Bool, has_sworn: Bool) -> Scene {
  pardon = Choice {
    deed: :pardon,
    label: "Strike off his chains",
    outcome: "The sword comes down on the chain. It takes eleven blows, and both brothers are weeping by the fourth.",
    moral: :mercy,
  }

  execute = Choice {
    deed: :execute,
    label: "Put him to death",
    outcome: "The sword comes down. It is very quiet afterward, and nothing has been mended.",
    moral: :blood,
  }

  Scene {
    title: "The Sentence",
    omen: "An old promise falls due.",
    setting: "That evening, Lykos is brought up from the cellars. The law says that an exile who returns must die.",
    speeches: [
      says(:lykos, "I taught you to hold that sword. You still grip it too tightly."),
      if has_knelt {
        says(:theron, "I have told them the truth. But the law is still the law.")
      } else {
        says(:theron, "While you live, there's someone who knows that there was no light.")
      },
    ],
    decider: :theron,
    leaning: if has_knelt { pardon } else { execute },
    other: if has_knelt { execute } else { pardon },
    resolve: 70,
    cues: [
      if has_sworn {
        cue(
          :oath,
          :perfect,
          :execute,
          "I swore it by the sea. I had so hoped that they'd forgotten.",
        )
      } else {
        cue(:oath, :fair, :execute, "I swore to uphold the law, and it doesn't mention brothers.")
      },
      cue(:mercy, :perfect, :pardon, "Mercy comes home again. I could do with a visit."),
      cue(:blood, :fair, :pardon, "I have one brother. I used to have one son."),
      cue(:patience, :fair, :pardon, "In the morning, then. And tomorrow I'll say the same."),
      cue(
        :pride,
        :fair,
        :execute,
        "A pardon is such a grand gesture. Better to do the quiet thing.",
      ),
    ],
  }
}

pub fn knife(has_knelt: Bool) -> Scene {
  spare = Choice {
    deed: :spare,
    label: "Let him sleep",
    outcome: "Lykos lays the knife on the stone, and spreads his own cloak over his brother.",
    moral: :mercy,
  }

  strike = Choice {
    deed: :strike,
    label: "Use the knife",
    outcome: "It takes no time at all. Theron doesn't even wake, and Lykos has nobody to say the rest to.",
    moral: :patience,
  }

  Scene {
    title: "The Knife",
    omen: "Two brothers meet, and only one is awake.",
    setting: "That night the king falls asleep on his son's grave. Lykos comes down from the tower, barefoot.",
    speeches: [
      says(:theron, "Put it back… put the oil back…"),
      if has_knelt {
        says(:lykos, "I heard you kneel. I don't know yet whether it was enough.")
      } else {
        says(:lykos, "I listened all day for my name. You thanked them for coming.")
      },
    ],
    decider: :lykos,
    leaning: if has_knelt { spare } else { strike },
    other: if has_knelt { strike } else { spare },
    resolve: 70,
    cues: [
      cue(
        :blood,
        :perfect,
        :strike,
        "Blood remembers. I loved that boy too, and I watched him go under.",
      ),
      cue(
        :patience,
        :perfect,
        :spare,
        "It's nearly morning. I might as well see what it looks like.",
      ),
      cue(:mercy, :fair, :strike, "Listen to him suffer. It would be a mercy."),
      cue(:truth, :fair, :spare, "If he dies tonight, the rest of it is buried with him."),
      cue(:pride, :fair, :strike, "Someone has to be the lightning."),
    ],
  }
}

pub fn gate(has_knelt: Bool) -> Scene {
  open = Choice {
    deed: :open_gate,
    label: "Open the gate",
    outcome: "Ione lifts the bar. Lykos comes in with his arms wide, and forty shiploads of spears come in behind him.",
    moral: :patience,
  }

  bar = Choice {
    deed: :bar_gate,
    label: "Keep it barred",
    outcome: "Ione sits with her back against the gate. Outside the wind rises, and the fleet has nowhere to go.",
    moral: :mercy,
  }

  Scene {
    title: "The Gate",
    omen: "Someone is out in the rain again, and he has brought friends.",
    setting: "That night a storm drives forty ships to Kyra's sea gate. Ione has the watch.",
    speeches: [
      says(:lykos, "Let us in, Ione! The queen has promised me that nobody will be hurt."),
      if has_knelt {
        says(:ione, "Father knelt for you today. And I have shut you out once already.")
      } else {
        says(:ione, "I shut one door on you, and now you bring me an army.")
      },
    ],
    decider: :ione,
    leaning: if has_knelt { open } else { bar },
    other: if has_knelt { bar } else { open },
    resolve: 70,
    cues: [
      cue(:mercy, :perfect, :open_gate, "The door, and the rain. It could hardly be clearer."),
      cue(:blood, :fair, :open_gate, "He looks so alone, in front of all those soldiers."),
      cue(:oath, :fair, :bar_gate, "I swore to hold this gate until I'm relieved."),
      cue(:patience, :fair, :bar_gate, "The sea will be calm by morning. The song says so."),
      cue(:pride, :fair, :open_gate, "Such tall walls we have. It's asking for trouble."),
    ],
  }
}

pub fn storm(has_knelt: Bool) -> Scene {
  row = Choice {
    deed: :row_out,
    label: "Row out to him",
    outcome: "Theron drops his crown on the sand, and rows. From the shore they see one man heave another into the boat.",
    moral: :blood,
  }

  stay = Choice {
    deed: :stay_ashore,
    label: "Stay on the shore",
    outcome: "Theron watches the little sail. He is still watching some time after there's any sail to watch.",
    moral: :blood,
  }

  Scene {
    title: "The Storm",
    omen: "The sea is wild, and there's no time to lose.",
    setting: "That night a very small boat is seen off the rocks, in a very large storm.",
    speeches: [
      says(:melitta, "The lamp is lit, but he has lost his oars. It's Lykos, my king."),
      if has_knelt {
        says(:theron, "I said that I was sorry, and he wasn't there to hear it.")
      } else {
        says(:theron, "If he lands, he will tell them. If he doesn't land…")
      },
    ],
    decider: :theron,
    leaning: if has_knelt { row } else { stay },
    other: if has_knelt { stay } else { row },
    resolve: 70,
    cues: [
      cue(
        :patience,
        :perfect,
        :stay_ashore,
        "Morning calms the wildest sea. I'll go out first thing.",
      ),
      cue(:blood, :perfect, :row_out, "Those rocks have had enough of my family."),
      cue(:pride, :fair, :stay_ashore, "A king, playing the hero in a thunderstorm? How showy."),
      cue(:mercy, :fair, :row_out, "I never saw anyone so much in the rain."),
      cue(
        :truth,
        :fair,
        :row_out,
        "I have something to say to him, and I can't shout it from here.",
      ),
    ],
  }
}
