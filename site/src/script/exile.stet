// Scenes four to six, in which Lykos tries to come home.
import ../scene { Choice, Scene, cue, says }

pub fn knock(knows_truth: Bool, has_sworn: Bool) -> Scene {
  shelter = Choice {
    deed: :shelter,
    label: "Let him in",
    outcome: "Ione draws him in out of the wet, and hides him at the top of the lamp tower.",
    moral: :blood,
  }

  turn_away = Choice {
    deed: :turn_away,
    label: "Bolt the door",
    outcome: "The bolt slides home. Lykos stands a long time in the rain, and then walks down to the boats.",
    moral: :mercy,
  }

  Scene {
    title: "The Knock",
    omen: "Someone is out in the rain.",
    setting: "Winter, and rain at midnight. A beggar knocks at the palace's back door. Under the hood is Lykos.",
    speeches: [
      says(:lykos, "One night, Ione. I only want to see the boy's grave."),
      if knows_truth {
        says(:ione, "I know that it wasn't your fault. But if Father finds you here…")
      } else {
        says(:ione, "You steered my brother onto the rocks, and you come to me?")
      },
    ],
    decider: :ione,
    leaning: if knows_truth { shelter } else { turn_away },
    other: if knows_truth { turn_away } else { shelter },
    resolve: 60,
    cues: [
      cue(:mercy, :perfect, :shelter, "It is, in fact, raining."),
      if knows_truth {
        cue(:blood, :fair, :shelter, "He's my father's brother. Somebody here has to remember it.")
      } else {
        cue(:blood, :fair, :turn_away, "Blood remembers. Mine remembers my brother.")
      },
      if has_sworn {
        cue(
          :oath,
          :perfect,
          :turn_away,
          "Father swore to kill him. The kindest thing is a shut door.",
        )
      } else {
        cue(:oath, :fair, :turn_away, "The king said go. I can't unsay it for him.")
      },
      cue(:patience, :fair, :turn_away, "He can come back in the morning. I'm sure that he will."),
      cue(
        :truth,
        :fair,
        :turn_away,
        "I could never keep him secret. I'd say it aloud at breakfast.",
      ),
    ],
  }
}

pub fn search() -> Scene {
  Scene {
    title: "The Search",
    omen: "A simple question wants an honest answer.",
    setting: "Wet footprints lead up the tower stairs. Theron follows them, with his sword drawn.",
    speeches: [
      says(:theron, "Who is up there, old woman?"),
      says(:melitta, "Gulls, my king. It's mostly gulls."),
    ],
    decider: :melitta,
    leaning: Choice {
      deed: :lie,
      label: "Lie to the king",
      outcome: "She lies beautifully, and Theron goes away. Overhead, Lykos has heard the sword. He looks about for a knife.",
      moral: :patience,
    },
    other: Choice {
      deed: :betray,
      label: "Give Lykos up",
      outcome: "Melitta points at the ceiling. Lykos is brought down in chains, and is too polite to look at her.",
      moral: :mercy,
    },
    resolve: 55,
    cues: [
      cue(:truth, :perfect, :betray, "They're right. One ought always to tell the truth."),
      cue(:mercy, :fair, :betray, "The poor king is soaked, and here I am blocking the door."),
      cue(:oath, :fair, :betray, "Forty years ago I swore to serve this man. Oh, bother."),
      cue(:blood, :fair, :lie, "I nursed them both. I won't hand one to the other."),
      cue(:patience, :loose, :lie, "If I can only keep him talking until he's sleepy."),
    ],
  }
}

pub fn offer() -> Scene {
  Scene {
    title: "The Offer",
    omen: "A poor man is offered a crown.",
    setting: "Across the strait, Damaris, the queen who lost the war, finds Lykos mending nets.",
    speeches: [
      says(:damaris, "Forty ships, and your brother's chair. You need only show them the channel."),
      says(:lykos, "They shut the door on me. In the rain."),
    ],
    decider: :lykos,
    leaning: Choice {
      deed: :take_ships,
      label: "Take the forty ships",
      outcome: "Lykos draws the channel in the sand. By spring the strait is black with sails.",
      moral: :oath,
    },
    other: Choice {
      deed: :refuse_ships,
      label: "Go home alone",
      outcome: "Lykos thanks her, and borrows a very small boat. He will go home once more, and be heard.",
      moral: :patience,
    },
    resolve: 60,
    cues: [
      cue(:pride, :perfect, :refuse_ships, "I've seen what that chair does to a man."),
      cue(
        :oath,
        :fair,
        :refuse_ships,
        "I swore to guard Kyra. It didn't say only while they like me.",
      ),
      cue(:blood, :fair, :take_ships, "Blood comes home. And so I shall, with forty ships."),
      cue(
        :truth,
        :fair,
        :take_ships,
        "They wouldn't hear it from a beggar. They'll hear it from a fleet.",
      ),
      cue(:mercy, :fair, :take_ships, "She opened her door to me. How can I shut mine on her?"),
      cue(
        :patience,
        :fair,
        :refuse_ships,
        "I'm angry tonight. I have been angry before, and it passed.",
      ),
    ],
  }
}

pub fn apology(has_sworn: Bool) -> Scene {
  Scene {
    title: "The Apology",
    omen: "A king prepares to make a speech before the whole town.",
    setting: "A year to the day. All Kyra gathers at the prince's grave, and Theron hasn't slept for a week.",
    speeches: [
      says(
        :theron,
        "It was I who put out the lamp. I will kneel before them all, and beg my brother's pardon.",
      ),
      says(:ione, "Father? You're muttering. They are waiting for you to speak."),
    ],
    decider: :theron,
    leaning: Choice {
      deed: :kneel,
      label: "Kneel and confess",
      outcome: "Theron takes off his crown, and says it all. By nightfall every gull on the sea has heard.",
      moral: :truth,
    },
    other: Choice {
      deed: :stay_silent,
      label: "Say nothing",
      outcome: "Theron opens his mouth, and thanks everyone for coming. Nobody will ever know how close it was.",
      moral: :pride,
    },
    resolve: 50,
    cues: [
      cue(
        :pride,
        :perfect,
        :stay_silent,
        "A great show, before the town. Even my sorrow is vanity. I'll spare them it.",
      ),
      cue(
        :truth,
        :perfect,
        :kneel,
        "A year I've kept it buried, and it's in better health than I am.",
      ),
      cue(
        :patience,
        :fair,
        :stay_silent,
        "Not today, with everyone so upset. There's always next year.",
      ),
      cue(
        :oath,
        if has_sworn { :fair } else { :loose },
        :stay_silent,
        "I named him guilty. A king can't take back his word.",
      ),
      cue(:mercy, :fair, :stay_silent, "Mercy, they sing. Then I'll have some on myself."),
      cue(:blood, :fair, :kneel, "I left him to stand alone. I can at least kneel alone."),
    ],
  }
}
