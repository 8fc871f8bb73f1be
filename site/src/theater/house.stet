// The chorus and the audience.
import ../audience { Audience }
import ../refrain { Refrain }
import ../score { Part }
import ./seating { Seat }

const chorus_size = 7

pub view Chorus(singing: List<Part>) {
  song = singing.first_where(part => part.singers == :chorus)

  <g
    class="chorus"
    class.singing={song is not none}
    style.--refrain={song?.refrain.color else "#c9773f"}
  >
    for i in 0..chorus_size {
      from_middle = i - chorus_size / 2
      <g transform="translate({500 + from_middle * 58} {490 - from_middle * from_middle * 2}) scale({if from_middle == 0 { 1.15 } else { 0.95 }})">
        <g class="singer">
          <path d="M-9-50H9L15 0H-15Z"/>
          <path class="pleats" d="M-4-44L-7-2M4-44L7-2M-10-34H10"/>
          <path class="arm" d="M8-47l4 13l-1 12"/>
          <g transform="scale(-1 1)"><path class="arm" d="M8-47l4 13l-1 12"/></g>
          <ellipse class="mask" cy="-60" rx="8" ry="10"/>
          <path class="eyes" d="M-5-62l3-1.5M5-62l-3-1.5"/>
          <ellipse class="mouth" cy="-55" rx="2.4" ry="1"/>
        </g>
      </g>
    }
  </g>
}

pub view Crowd(audience: Audience, singing: List<Part>) {
  known = Refrain.all.map(refrain => (refrain, Int(audience.voices(refrain))))
  sung = singing.filter_map(part => match part.singers {
    :audience(voices) => some((part.refrain, Int(voices)))
    :chorus => none
  })

  <g class="crowd" class.hushed={not sung.is_empty()}>
    for seat in seating.seats {
      song = seating.favorite(seat, sung)
      <Spectator
        seat={seat}
        refrain={if song is none { seating.favorite(seat, known) } else { song }}
        is_singing={song is not none}
      />
    }
  </g>
}

view Spectator(seat: Seat, refrain: Refrain?, is_singing: Bool) {
  <g transform="translate({seat.x} {seat.y}) scale({seat.size})">
    <g
      class="spectator {refrain?.name else "untaught"}"
      class.singing={is_singing}
      style.--refrain={refrain?.color else "#6b5344"}
      style.--lag="{seat.number * 53 % 17 * 20}ms"
    >
      <path d="M-16 14C-17-8-10-10-4-12H4C10-10 17-8 16 14Z"/>
      if seat.number % 3 == 0 { <circle cy="-31" r="5"/> }
      <ellipse cy="-20" rx="8" ry="9.5"/>
    </g>
  </g>
}
