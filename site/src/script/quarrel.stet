// The first three scenes, which every performance shares.
import ../scene { Choice, Scene, cue, says }

pub fn feast() -> Scene {
  Scene {
    title: "The Feast",
    omen: "A king wants more light.",
    setting: "The war is won. Tonight the king's son sails home to Kyra, with the king's brother at the helm.",
    speeches: [
      says(:theron, "A thousand torches! I want the gods to shade their eyes."),
      says(:melitta, "There's no oil left, my king, but what is in the harbor lamp."),
    ],
    decider: :theron,
    leaning: Choice {
      deed: :take_oil,
      label: "Take the lamp's oil",
      outcome: "The hall blazes like noon. Out on the headland, the harbor lamp goes dark.",
      moral: :pride,
    },
    other: Choice {
      deed: :spare_oil,
      label: "Leave the lamp lit",
      outcome: "They dine by six candles. Out on the headland, the harbor lamp burns all night.",
      moral: :blood,
    },
    resolve: 140,
    cues: [
      cue(:pride, :perfect, :spare_oil, "How do they know that song? I haven't done anything yet."),
      cue(:blood, :fair, :spare_oil, "My boy is on that water, and so is my brother."),
      cue(
        :oath,
        :fair,
        :take_oil,
        "I promised the town a thousand torches. A promise is a promise.",
      ),
      cue(:mercy, :fair, :take_oil, "Yes, open the doors! Let every beggar in, and light it all."),
    ],
  }
}

pub fn wreck() -> Scene {
  Scene {
    title: "The Wreck",
    omen: "A grieving man is about to say something in anger.",
    setting: "Dawn. The ship lies broken on the rocks. Lykos walks out of the sea with the prince's empty cloak.",
    speeches: [
      says(:lykos, "I looked for the lamp, brother. There was no light."),
      says(:theron, "You had the helm. You drowned my boy. Let the whole town hear this."),
    ],
    decider: :theron,
    leaning: Choice {
      deed: :swear,
      label: "Swear to kill Lykos",
      outcome: "Theron drives his brother from the island, and swears by the sea to kill him if he ever comes back.",
      moral: :patience,
    },
    other: Choice {
      deed: :banish,
      label: "Only send him away",
      outcome: "Theron bites the oath in half. He gives his brother a boat, and doesn't watch it go.",
      moral: :blood,
    },
    resolve: 70,
    cues: [
      cue(
        :pride,
        :perfect,
        :banish,
        "A great oath, before all these people? The gods have noticed me enough.",
      ),
      cue(:patience, :perfect, :banish, "I can always curse him tomorrow."),
      cue(:blood, :perfect, :swear, "Blood remembers. My son's is calling, and I will answer it."),
      cue(:oath, :perfect, :swear, "So an oath can't be washed away? Good. Something should last."),
      cue(:truth, :perfect, :swear, "Aloud, then. I'll say exactly what I want to do to him."),
      cue(:mercy, :perfect, :banish, "Look at him. He's still dripping."),
    ],
  }
}

pub fn keeper() -> Scene {
  Scene {
    title: "The Keeper",
    omen: "An old woman has promised not to tell.",
    setting: "Forty days of mourning. Ione, the king's daughter, climbs the tower to old Melitta, who keeps the lamp.",
    speeches: [
      says(:ione, "My uncle said that there was no light. Was he lying?"),
      says(:melitta, "Your father made me swear, child. Don't ask me what."),
    ],
    decider: :melitta,
    leaning: Choice {
      deed: :keep_secret,
      label: "Keep the king's secret",
      outcome: "Melitta says that the lamp burned all night. Ione goes down the stairs hating her uncle.",
      moral: :truth,
    },
    other: Choice {
      deed: :tell_secret,
      label: "Tell Ione everything",
      outcome: "Melitta shows her the dry jar. Ione goes down the stairs knowing who drowned her brother.",
      moral: :oath,
    },
    resolve: 60,
    cues: [
      cue(:truth, :perfect, :tell_secret, "Let the roof fall, then. It leaks anyway."),
      cue(
        :oath,
        :perfect,
        :keep_secret,
        "I swore. It was a wicked thing to swear, but I swore it.",
      ),
      cue(:blood, :perfect, :tell_secret, "He was her brother. She has the right."),
      cue(:patience, :fair, :keep_secret, "I'll tell her in the morning. Some morning."),
      cue(:mercy, :fair, :keep_secret, "It would be a mercy to leave her one parent to love."),
      cue(:pride, :loose, :keep_secret, "Who am I, to stand up tall and accuse a king?"),
    ],
  }
}
