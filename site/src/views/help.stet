// The rules, for a player who wants to plan.
import widgets/shortcuts
import ../audience { apt_lesson, forgetters, joiners, late_singers, least_urge, lesson, seats }
import ../keys
import ../notes { least_noted }

pub view Help() {
  <div class="help">
    <p>
      <b>"They learn. "</b>
      "There are {seats} of them. Your moral reaches {lesson}, or {apt_lesson} if it suits the scene. When they sing it themselves, {joiners} more join in. When nobody sings it, {forgetters} forget."
    </p>
    <p>
      <b>"They forget overnight. "</b>
      "When the same audience comes back, half of those who knew each refrain still know it, rounded down."
    </p>
    <p>
      <b>"They sing. "</b>
      "A refrain's weight is the number who know it, doubled if it fits the scene fairly well and tripled if it fits perfectly. They sing the two heaviest that reach {least_urge}, and never one that doesn't fit at all. The script settles a tie. If {late_singers} of them know an outcome's moral and haven't just sung it, they sing that afterward."
    </p>
    <p>
      <b>"The characters listen. "</b>
      "Each leans one way, and takes a song to mean what they like. They change their mind if the other side weighs more. Nothing that's sung after a decision can alter it."
    </p>
    <p>
      <b>"Your prompt book takes notes. "</b>
      "At each decision, it notes how the character leaned, how each refrain that at least {least_noted} people knew fits the scene, and what the character made of each song. A note that depends on an earlier deed says so, and applies only on such a night. You keep the book when the audience goes home."
    </p>
    <p>
      <b>"You can hear a song again. "</b>
      "In the book, press “Hear it” beside a character's line, and the house sings that refrain. You can't while the play's own song is being sung, or while nobody in the house knows that refrain. It's only for listening, so nobody learns, forgets or is swayed."
    </p>
    <p>
      <b>"The cards look ahead. "</b>
      "If the book has tonight's leaning for the next scene, each card says what will be done there if you sing it. It can't tell until every refrain that so many would then know has a note that applies. A switch in the book turns these forecasts off."
    </p>
    <p>
      <b>"Leaving ends a song. "</b>
      "If you go to another page and come back, whatever was being sung is over. It still counts in full."
    </p>
    <p>
      <b>"You can't hurry past the finale. "</b>
      "If you were clicking quickly as it began, its buttons wait until you pause."
    </p>
    <p>
      <b>"You can mute it from here. "</b>
      "M also works in the prompt book and the list of endings. Muting and the forecast switch are shared by all your tabs."
    </p>
  </div>
  <shortcuts.Sheet commands={keys.commands}/>
}
