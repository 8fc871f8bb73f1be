// What the player reads before the curtain rises.
import ../performance { Performance }
import ../scene { Person }

pub view Lobby(night: Performance) {
  <hgroup>
    <p class="eyebrow">"Tonight, a tragedy in seven scenes"</p>
    <h2>"The Dark Lamp"</h2>
  </hgroup>
  <p class="lead">
    "You lead the chorus. You may comment on the play, but you can never act in it."
  </p>
  <p>"After each scene, choose a moral to sing. The audience will pick it up."</p>
  <p>
    "Repeat it, and they'll sing it on their own, whenever they think that it fits. The people on stage can hear them."
  </p>
  <p class="setting">"Be careful what you teach, and turn your sound on."</p>
  <dl class="cast">
    for person in Person.all {
      <dt>{person.title}</dt>
      <dd>{person.role}</dd>
    }
    <dt>"The audience"</dt>
    <dd>"a hundred people who mean well"</dd>
  </dl>
  if not night.audience.lessons.is_empty() {
    <p class="aside returning">"Your audience has kept its seats, and still knows its songs."</p>
  }
}
