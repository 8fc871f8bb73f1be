// The picture of the whole theater.
import ../conductor
import ../score { Part }
import ../show { Show }
import ./figure { Figure }
import ./house { Chorus, Crowd }
import ./scenery { Scenery }
import ./staging { Tableau }
import ./surtitles { Surtitles }

pub view Theater(show: Show) {
  tableau = staging.tableau(show.act().choice().deed, show.is_decided())
  singing = if conductor.round is none { List<Part>() } else { conductor.parts }

  <figure class="theater" class.finale={show.beat == :finale}>
    <svg viewBox="0 0 1000 630" role="img" aria-label={describe(tableau)}>
      <Paints tableau={tableau}/>
      <g transform="translate(0 376)"><Stage tableau={tableau} key={show.scene_number()}/></g>
      <Chorus singing={singing}/>
      <Crowd audience={show.night.audience} singing={singing}/>
    </svg>
    // A new key starts the syllables over.
    <Surtitles
      parts={conductor.parts}
      is_singing={conductor.round is not none}
      key="{show.beat.name} {conductor.repeats} {conductor.round else -1}"
    />
  </figure>
}

fn describe(tableau: Tableau) -> Text {
  "On stage: {tableau.actors.map(actor => actor.person.title).join(", ")}"
}

view Paints(tableau: Tableau) {
  <defs>
    <linearGradient id="sky" x2="0" y2="1">
      <stop offset="0" stop-color={tableau.sky.top}/>
      <stop offset="1" stop-color={tableau.sky.horizon}/>
    </linearGradient>
    <radialGradient id="glow">
      <stop offset="0" stop-color="#ffd98a" stop-opacity="0.7"/>
      <stop offset="1" stop-color="#ffd98a" stop-opacity="0"/>
    </radialGradient>
    <clipPath id="proscenium"><rect y="-300" width="1000" height="300"/></clipPath>
  </defs>
}

view Stage(tableau: Tableau) {
  <g class="backdrop" clip-path="url(#proscenium)">
    <rect y="-300" width="1000" height="300" fill="url(#sky)"/>
    for i, piece in tableau.pieces key i { <Scenery piece={piece}/> }
  </g>
  <path class="meander" d="M0 22{"v-16h17v11h-8v-5h-4v10h20".repeat(40)}"/>
  for actor in tableau.actors { <Figure actor={actor}/> }
}
