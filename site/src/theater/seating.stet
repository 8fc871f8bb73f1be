// Where people sit, and which of them know a refrain. The rules only count heads, so this just
// makes each refrain seem to spread from its own part of the house.
import ../audience
import ../refrain { Refrain }

const seats_in_row = 25

pub data Seat { key number: Int, x: F64, y: F64, size: F64 }

// The house is seen from behind. Its rows curve up at the ends, and the nearest is the largest.
pub const seats: List<Seat> = List.filled_by(audience.seats, number => seat(number))

fn seat(number: Int) -> Seat {
  row = F64(number / seats_in_row)
  across = (
    F64(number % seats_in_row) - 12.0 + (if number / seats_in_row % 2 == 0 { -0.22 } else { 0.22 })
  ) / 12.0
  Seat {
    number,
    x: (500.0 + across * (420.0 + row * 17.0)).round(),
    y: (528.0 + row * 29.0 - across * across * (84.0 - row * 14.0) + F64(number * 7 % 5)).round(),
    size: 0.9 + row * 0.08,
  }
}

// For each refrain and seat, this is how many people learn the refrain before that seat does.
const ranks: List<List<Int>> = Refrain.all.map(refrain => ranks_for(refrain))

fn ranks_for(refrain: Refrain) -> List<Int> {
  queue = seats.sorted_by(
    it => (it.x.to_int_clamped(0, 1000) - refrain.home).abs() + it.number * 37 % 11 * 14
  )
  seats.map(it => queue.find(it) else panic("every seat is in the queue"))
}

// Given how many people know each refrain, returns the one that this seat is keenest on, if it
// knows any.
pub fn favorite(seat: Seat, known: [(Refrain, Int)]) -> Refrain? {
  own = known.filter(((refrain, voices)) => ranks[Int(refrain)][seat.number] < voices)
  (keenest, _) =
    try own.min_by(((refrain, voices)) => ranks[Int(refrain)][seat.number] * 100 / voices)
  keenest
}
