// All that the page knows, and the moves that change it.
import ./audience { Audience }
import ./performance { Performance }
import ./refrain { Refrain }
import ./show { Show }

pub var show = Show(Performance(Audience()))

pub fn advance() { @show.advance() }

pub fn sing(moral: Refrain) { @show.sing(moral) }

pub fn play_to_new_audience() { begin(Audience()) }

pub fn play_to_same_audience() { begin(@show.night.audience) }

fn begin(take audience: Audience) {
  @show = Show(Performance(audience))
  @show.advance()
  Window.focus("go-on")
}
