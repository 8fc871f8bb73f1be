// The painted pieces behind the actors. The ground is at y = 0, and the sky's top at y = -300.
import ./staging { Piece }

pub view Scenery(piece: Piece) {
  match piece {
    :sun(x) => <circle class="light" cx={x} cy="-215" r="38"/>
    :moon(x) => <path
      class="light"
      transform="translate({x} -225)"
      d="M8-30a31 31 0 1 0 18 48a27 27 0 0 1-18-48Z"
    />
    :gulls(x) => <path
      class="gulls"
      transform="translate({x} -240)"
      d="M0 0q9-9 16 2q7-11 16-2M52 24q7-7 12 2q5-9 12-2M70-16q6-6 10 1q4-7 10-1"
    />
    :rain => <Rain/>
    :sea => <Sea/>
    :headland(is_lit) => <Headland is_lit={is_lit}/>
    :ship(x) => <g class="far" transform="translate({x} -58) scale(0.8)"><Ship/></g>
    :boat(x) => <g class="far" transform="translate({x} -62) rotate(-14) scale(0.45)"><Ship/></g>
    :wreck(x) => <Wreck x={x}/>
    :column(x) => <Column x={x}/>
    :torch(x, is_lit) => {
      <path transform="translate({x} 0)" d="M-12 0L-2-14V-140L-11-156H11L2-140V-14L12 0Z"/>
      if is_lit { <Flame x={x} y={-156} size={0.5}/> }
    }
    :lamp(x) => {
      <path
        transform="translate({x} 0)"
        d="M-42 0L-20-98Q-52-106-56-132H56Q52-106 20-98L42 0H35L12-96H3V0H-3V-96H-12L-35 0Z"
      />
      <Flame x={x} y={-132} size={1.5}/>
    }
    :jar(x) => <Jar x={x}/>
    :wall(x, is_open) => <Wall x={x} is_open={is_open}/>
    :fire(x) => <Flame x={x} y={0} size={3.4}/>
    :grave(x) => <Grave x={x}/>
    :cypress(x) => <path
      class="far"
      transform="translate({x} 0)"
      d="M-4 0V-20C-40-50-18-170 0-{210 + x % 60}C18-170 40-50 4-20V0Z"
    />
  }
}

view Sea() {
  <path class="sea" d="M-60 0V-52{"q22-2 34-16q-2 14 16 16".repeat(23)}V0Z"/>
  <path class="sea near" d="M-85 0V-24{"q22-2 34-16q-2 14 16 16".repeat(24)}V0Z"/>
}

view Rain() {
  <g class="rain">
    for i in 0..46 { <path d="M{i * 24} {-400 - i * 37 % 60}l-99 484"/> }
  </g>
}

view Headland(is_lit: Bool) {
  <path
    class="far"
    d="M800 0L826-58L850-70L868-112L900-120L906-196H898V-204H942V-196H934L940-124L1000-132V0Z"
  />
  if is_lit { <Flame x={920} y={-204} size={0.75}/> }
}

view Ship() {
  <g class="afloat">
    <path d="M-92-52Q-84-14-50-12H62L70-38L78-36L76-8L96 2H-52Q-104-4-92-52ZM-2-12V-132H2V-12Z"/>
    <path class="sail" d="M-46-122H46Q60-80 44-38Q0-48-44-38Q-32-80-46-122Z"/>
    <path class="oars" d="M-40-4l-12 24M-20-4l-12 24M0-4l-12 24M20-4l-12 24M40-4l-12 24"/>
  </g>
}

view Wreck(x: Int) {
  <g class="far" transform="translate({x} -40)">
    <path d="M-90 40L-60-14L-36 0L-12-26L30 4L52-10L84 40Z"/>
    <path
      transform="rotate(28)"
      d="M-112-64Q-104-26-70-24H10L-2-16L14-10L0-4H-72Q-124-12-112-64ZM-24-24V-110L-19-100V-24Z"
    />
    <path class="sail" d="M30-104L74-70L56-66L62-42L40-56L20-46Z"/>
  </g>
}

view Column(x: Int) {
  <g transform="translate({x} 0)">
    <path d="M-24 0L-18-272L-30-284V-300H30V-284L18-272L24 0Z"/>
    <path class="incised" d="M-12-6L-9-266M0-6V-266M12-6L9-266M-18-272H18M-30-285H30"/>
  </g>
}

view Jar(x: Int) {
  <g transform="translate({x} 0)">
    <path d="M-12 0L-6-8C-30-34-26-56-8-60V-72L-14-77H14L8-72V-60C26-56 30-34 6-8L12 0Z"/>
    <path class="oars" d="M-8-70Q-26-72-19-52M8-70Q26-72 19-52"/>
    <path class="incised" d="M-21-46H21M-20-36H20"/>
  </g>
}

view Wall(x: Int, is_open: Bool) {
  <g transform="translate({x} 0)">
    <path d="M-62 0V-268h20v14h15v-14h20v14h14v-14h20v14h15v-14h20V0H42V-214H-42V0Z"/>
    <path class="incised" d="M-62-222H62M-62-240H62M-30-222v-18M0-222v-18M30-222v-18"/>
    <g class="door" class.open={is_open}>
      <path d="M-42 0V-214H42V0Z"/>
      <path class="incised" d="M-30-14V-98H30V-14ZM-30-116V-200H30V-116Z"/>
    </g>
  </g>
}

view Grave(x: Int) {
  <g transform="translate({x} 0)">
    <path d="M-56 0V-14H-42V-28H-26L-22-150H-30L0-176L30-150H22L26-28H42V-14H56V0Z"/>
    <path class="incised" d="M-22-148H22M-42-14H42M-12-84H12M-12-72H12M0-130a13 13 0 1 0 1 0"/>
  </g>
}

view Flame(x: Int, y: Int, size: F64) {
  <g transform="translate({x} {y}) scale({size})">
    <circle cy="-26" r="80" fill="url(#glow)"/>
    <g class="flame" style.animation-delay="{-(x * 7 % 900)}ms">
      <path
        fill="#f08a2c"
        d="M-14 0C-34-20-14-34-16-50Q-6-44-5-36C-2-50-6-58 4-74C6-52 34-26 14 0Z"
      />
      <path fill="#ffe9a8" d="M-7 0C-18-14-2-22 1-38C6-22 17-14 7 0Z"/>
    </g>
  </g>
}
