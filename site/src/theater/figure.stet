// An actor, painted as on a black-figure vase, where the men are black and the women are white.
// Each is drawn facing right, with the feet at the origin.
import ../scene { Person }
import ./staging { Actor, Prop }

pub view Figure(actor: Actor) {
  pose = actor.pose

  <g
    class="figure {actor.person.name} {pose.name}"
    class.woman={actor.person is not :theron | :lykos}
    style.transform="translateX({actor.x}px)"
  >
    <g transform="scale({if actor.facing == :left { -1.08 } else { 1.08 }} 1.08)">
      <g class="body">
        if pose == :kneel { <KneelingSkirt/> } else { <Skirt/> }
        <g style.transform="translateY({if pose == :kneel { -58 } else { -108 }}px) rotate({pose.bow}deg)">
          <Arm x={-6} angle={pose.far_arm} elbow={pose.far_elbow} prop={:nothing}/>
          <path class="robe" d="M-13 4C-12-14-21-30-18-42Q0-50 17-42C21-28 12-14 13 4Z"/>
          <path class="trim" d="M-18-42L-8-46L14-8L13 3Z"/>
          <g style.transform="translateY(-47px) rotate({pose.nod}deg)">
            <Head person={actor.person}/>
          </g>
          <Arm x={7} angle={pose.arm} elbow={pose.elbow} prop={actor.prop}/>
        </g>
        if pose == :fallen and actor.prop == :cloak {
          <path class="cloth" d="M-20-146Q30-156 27-120Q24-60 38-8L-20-4Z"/>
        }
      </g>
    </g>
    <text y="19">{actor.person.title}</text>
  </g>
}

view Skirt() {
  <path class="skin" d="M-22-12h9l10 12h-20ZM10-12h9l15 12h-24Z"/>
  <path class="robe" d="M-13-108H13C21-80 21-44 29-10Q0-4-31-10C-22-44-22-80-13-108Z"/>
  <path class="fold" d="M-7-100Q-14-60-17-24M0-100V-23M7-100Q12-60 15-24M-13-107H13"/>
  <path class="trim" d="M-28-22Q0-16 26-22L28-15Q0-9-30-15Z"/>
}

view KneelingSkirt() {
  <path class="skin" d="M-48-12l-14-2l-2 14h18Z"/>
  <path class="robe" d="M-13-60H13C24-44 32-22 32 0H-50V-16Q-34-20-22-22Q-22-44-13-60Z"/>
  <path class="fold" d="M-6-50Q0-24 4-8H-38M4-50Q16-28 20-6"/>
}

view Head(person: Person) {
  <path class="skin" d="M-5 3V-9C-16-16-14-34 0-34Q11-34 12-25L17-16L12-14Q13-6 5-6V3Z"/>
  <path class="hair" d="M12-27C9-40-17-39-15-21Q-15-11-7-7Q-2-14-1-23Q5-28 12-27Z"/>
  <ellipse class="eye" cx="6.5" cy="-22" rx="2.6" ry="1.4"/>
  match person {
    :theron => {
      <path class="hair" d="M-3-16L12-12L20 6Q2 4-3-16Z"/>
      <path class="gold crown" d="M-14-29L-17-46L-8-38L-3-50L3-39L12-47L11-31Z"/>
    }
    :lykos => {
      <path class="hair" d="M-3-16L12-12L15-2Q2 0-3-16Z"/>
      <path class="fold" d="M-14-24Q-2-33 11-29"/>
    }
    :ione => <path class="hair" d="M-12-32C-32-40-32-14-24 2Q-22-14-12-18Z"/>
    :melitta => <path class="trim" d="M12-28C8-43-20-41-18-20L-23 12L-6 2Q-4-24 12-28Z"/>
    :damaris => <path class="trim" d="M8-35C18-62-34-66-32-4Q-22-34-8-36Z"/>
  }
}

view Arm(x: Int, angle: Int, elbow: Int, prop: Prop) {
  <g style.transform="translate({x}px, -39px) rotate({angle}deg)">
    <path class="skin" d="M-5.5 0a5.5 5.5 0 0 1 11 0L4 31H-4Z"/>
    <g style.transform="translateY(30px) rotate({elbow}deg)">
      <path class="skin" d="M-4 0a4 4 0 0 1 8 0L2.5 25L7 31L3 30L1 39Q-5 34-2.5 25Z"/>
      match prop {
        :nothing => {}
        :sword => <path class="gold" d="M-2 26h4v9h7v3H3L4 72L0 86L-4 72L-3 38H-9v-3h7Z"/>
        :knife => <path class="gold" d="M-2 28h4v8h2Q6 52-2 62V36Z"/>
        :cloak => <path class="cloth" d="M4 10V32Q-30 40-58 32L-50 22L-60 12Q-30 6 4 10Z"/>
        :chains => <path class="chain" d="M4 24H-4Q-24 26-40 10"/>
      }
    </g>
  </g>
}
