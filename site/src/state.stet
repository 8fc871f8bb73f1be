// All that the page knows, and the moves that change it.
import ./audience { Audience }
import ./performance { Performance }
import ./refrain { Refrain }
import ./show { Show }

pub var show = Show(Performance(Audience()))

pub fn advance() { @show.advance() }

pub fn sing(moral: Refrain) { @show.sing(moral) }
