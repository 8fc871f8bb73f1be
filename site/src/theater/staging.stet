// What the stage shows before and after each decision. It's 1000 units wide.
import ../scene { Deed, Person }

pub table Sky | top: Literal | horizon: Literal {
  day         | "#d9783a"    | "#f0b070"
  dawn        | "#b8604a"    | "#f3c08a"
  dusk        | "#7d4650"    | "#e08a4c"
  night       | "#39426b"    | "#8a86a8"
  storm       | "#3c4f58"    | "#8fa39f"
  blaze       | "#c23f1c"    | "#ffd070"
}

// A number in a piece is its distance from the left.
pub type Piece =
  | sun(Int)
  | moon(Int)
  | gulls(Int)
  | rain
  | sea
  | headland(is_lit: Bool)
  | ship(Int)
  | wreck(Int)
  | boat(Int)
  | column(Int)
  | torch(Int, is_lit: Bool)
  | lamp(Int)
  | jar(Int)
  | wall(Int, is_open: Bool)
  | fire(Int)
  | grave(Int)
  | cypress(Int)

// The angles are in degrees. An arm hangs down at 0, and points ahead at -90.
pub table Pose | arm: Int | elbow: Int | far_arm: Int | far_elbow: Int | bow: Int | nod: Int {
  stand        | -12      | -25        | 14           | -12            | 0        | 0
  speak        | -40      | -70        | 18           | -20            | 0        | 0
  point        | -92      | -4         | 30           | -50            | 4        | 0
  plead        | -62      | -30        | -40          | -38            | 9        | -6
  proclaim     | -135     | -25        | 45           | 35             | -4       | -12
  mourn        | -55      | -128       | -30          | -140           | 10       | 22
  refuse       | -68      | -82        | 25           | 10             | -8       | -4
  kneel        | -50      | -35        | -25          | -45            | 16       | 18
  fallen       | -8       | -10        | 4            | 0              | 0        | 0
}

pub type Prop = nothing | sword | knife | cloak | chains
pub type Facing = left | right

pub data Actor { key person: Person, x: Int, facing: Facing, pose: Pose, prop: Prop }
pub data Tableau { sky: Sky, pieces: List<Piece>, actors: List<Actor> }

fn actor(person: Person, x: Int, facing: Facing, pose: Pose, prop: Prop = :nothing) -> Actor {
  Actor { person, x, facing, pose, prop }
}

// Until `is_done`, both of a scene's deeds give the same tableau, so it gives nothing away.
pub fn tableau(deed: Deed, is_done: Bool) -> Tableau {
  done = if is_done { some(deed) } else { none }
  (sky, pieces) = scenery(deed, done)
  Tableau { sky, pieces, actors: if is_done { actors_after(deed) } else { actors_before(deed) } }
}

fn scenery(deed: Deed, done: Deed?) -> (Sky, List<Piece>) {
  match deed {
    :take_oil | :spare_oil => hall(done == :take_oil)
    :swear | :banish => (:dawn, [:sun(385), :sea, :headland(false), :wreck(730), :gulls(620)])
    :keep_secret | :tell_secret => tower(:dusk)
    :shelter | :turn_away => (
      :night,
      [:cypress(840), :cypress(900), :wall(500, done != :turn_away), :torch(130, true), :rain],
    )
    :lie | :betray => tower(:night)
    :take_ships | :refuse_ships =>
      (:day, [:sun(445), :sea, :ship(130), :ship(690), :ship(880), :gulls(180)])
    :kneel | :stay_silent => graveside(:day)
    :execute | :pardon =>
      (:dusk, [:sea, :column(60), :torch(170, true), :torch(830, true), :column(940)])
    :strike | :spare => graveside(:night)
    :open_gate | :bar_gate => gate(done)
    :row_out | :stay_ashore => rocks(done)
  }
}

fn hall(is_blazing: Bool) -> (Sky, List<Piece>) {
  var pieces: List<Piece> = [
    :moon(690),
    :sea,
    :ship(720),
    :headland(not is_blazing),
    :column(50),
    :column(200),
  ]
  for x in [105, 145, 260, 300] { pieces.push(:torch(x, is_blazing)) }

  (if is_blazing { :blaze } else { :night }, pieces + [:jar(630)])
}

fn tower(sky: Sky) -> (Sky, List<Piece>) {
  (sky, [:sea, :gulls(150), :column(60), :lamp(780), :jar(680), :column(940)])
}

fn graveside(sky: Sky) -> (Sky, List<Piece>) {
  light: Piece = if sky == :night { :moon(790) } else { :sun(850) }
  (sky, [light, :cypress(70), :cypress(140), :grave(260), :cypress(930)])
}

fn gate(done: Deed?) -> (Sky, List<Piece>) {
  match done {
    some(:open_gate) =>
      (:blaze, [:sea, :ship(690), :ship(880), :fire(70), :fire(210), :fire(340), :wall(480, true)])
    some(_) => (:storm, [:sea, :wreck(700), :wreck(890), :wall(480, false), :rain])
    none => (:storm, [:sea, :ship(690), :ship(880), :wall(480, false), :rain])
  }
}

fn rocks(done: Deed?) -> (Sky, List<Piece>) {
  if done is none { return (:storm, [:sea, :headland(true), :boat(660), :rain]) }
  (:dawn, [:sun(700), :sea, :headland(true), :gulls(120)])
}

table actors_before(deed: Deed) -> List<Actor> {
  :take_oil or :spare_oil      => [actor(:theron, 390, :right, :proclaim), actor(:melitta, 560, :left, :plead)]
  :swear or :banish            => [actor(:theron, 250, :right, :point), actor(:lykos, 470, :left, :plead, prop: :cloak)]
  :keep_secret or :tell_secret => [actor(:ione, 360, :right, :plead), actor(:melitta, 560, :left, :refuse)]
  :shelter or :turn_away       => [actor(:ione, 340, :right, :speak), actor(:lykos, 660, :left, :plead)]
  :lie or :betray              => [actor(:theron, 310, :right, :speak, prop: :sword), actor(:melitta, 560, :left, :refuse)]
  :take_ships or :refuse_ships => [actor(:lykos, 350, :right, :stand), actor(:damaris, 540, :left, :speak)]
  :kneel or :stay_silent       => [actor(:theron, 450, :right, :mourn), actor(:ione, 630, :left, :speak), actor(:melitta, 740, :left, :stand)]
  :execute or :pardon          => [actor(:theron, 380, :right, :proclaim, prop: :sword), actor(:lykos, 580, :left, :kneel, prop: :chains)]
  :strike or :spare            => [actor(:theron, 420, :right, :fallen), actor(:lykos, 620, :left, :speak, prop: :knife)]
  :open_gate or :bar_gate      => [actor(:ione, 320, :right, :stand), actor(:lykos, 630, :left, :plead), actor(:damaris, 790, :left, :stand, prop: :sword)]
  :row_out or :stay_ashore     => [actor(:melitta, 220, :right, :point), actor(:theron, 420, :right, :stand)]
}

table actors_after(deed: Deed) -> List<Actor> {
  :take_oil     => [actor(:theron, 390, :left, :proclaim), actor(:melitta, 560, :right, :mourn)]
  :spare_oil    => [actor(:theron, 420, :right, :speak), actor(:melitta, 560, :right, :point)]
  :swear        => [actor(:theron, 280, :right, :proclaim, prop: :sword), actor(:lykos, 540, :right, :mourn)]
  :banish       => [actor(:theron, 220, :left, :mourn), actor(:lykos, 540, :right, :stand)]
  :keep_secret  => [actor(:ione, 240, :left, :stand), actor(:melitta, 560, :left, :mourn)]
  :tell_secret  => [actor(:ione, 440, :right, :mourn), actor(:melitta, 570, :right, :point)]
  :shelter      => [actor(:ione, 240, :right, :plead), actor(:lykos, 380, :left, :stand)]
  :turn_away    => [actor(:ione, 380, :left, :mourn), actor(:lykos, 740, :right, :mourn)]
  :lie          => [actor(:theron, 200, :left, :stand, prop: :sword), actor(:melitta, 520, :left, :speak)]
  :betray       => [actor(:theron, 260, :right, :point), actor(:lykos, 440, :left, :kneel, prop: :chains), actor(:melitta, 600, :right, :mourn)]
  :take_ships   => [actor(:lykos, 390, :right, :proclaim, prop: :sword), actor(:damaris, 540, :right, :point)]
  :refuse_ships => [actor(:lykos, 290, :right, :refuse), actor(:damaris, 540, :left, :stand)]
  :kneel        => [actor(:theron, 470, :right, :kneel), actor(:ione, 620, :left, :plead), actor(:melitta, 740, :left, :mourn)]
  :stay_silent  => [actor(:theron, 420, :left, :stand), actor(:ione, 660, :left, :stand), actor(:melitta, 760, :right, :mourn)]
  :execute      => [actor(:theron, 360, :left, :mourn), actor(:lykos, 590, :left, :fallen, prop: :chains)]
  :pardon       => [actor(:theron, 440, :right, :plead), actor(:lykos, 560, :left, :plead)]
  :strike       => [actor(:theron, 420, :right, :fallen), actor(:lykos, 610, :left, :kneel, prop: :knife)]
  :spare        => [actor(:theron, 420, :right, :fallen, prop: :cloak), actor(:lykos, 740, :right, :stand)]
  :open_gate    => [actor(:ione, 270, :left, :mourn), actor(:lykos, 600, :left, :kneel), actor(:damaris, 780, :left, :proclaim, prop: :sword)]
  :bar_gate     => [actor(:ione, 370, :left, :kneel), actor(:lykos, 690, :left, :fallen)]
  :row_out      => [actor(:melitta, 300, :right, :mourn), actor(:lykos, 480, :right, :kneel, prop: :cloak)]
  :stay_ashore  => [actor(:melitta, 200, :left, :mourn), actor(:theron, 360, :right, :kneel), actor(:lykos, 560, :right, :fallen)]
}
