// The six refrains. Their words and melodies are constants, and the rest of the program only ever
// passes a refrain's name around, so nothing can sing one differently.
import json { Json }
import ./music { SungNote, set_line }

// `home` is where in the house a refrain first catches on, from 0 on the left to 1000.
pub table Refrain | title: Str       | color: Literal | home: Int {
  pride           | "Against pride"  | "#f2c14e"      | 415
  oath            | "Keep your word" | "#b9a2f5"      | 85
  patience        | "Against haste"  | "#72c3ee"      | 750
  mercy           | "Show mercy"     | "#86d6a0"      | 250
  truth           | "Tell the truth" | "#f4f0e4"      | 585
  blood           | "Stand by kin"   | "#ff7d7d"      | 915
}

pub Refrain is Json

pub data Couplet { first: List<SungNote>, second: List<SungNote> }

pub fn Refrain.couplet(self) -> Couplet {
  match self {
    :pride => pride
    :oath => oath
    :patience => patience
    :mercy => mercy
    :truth => truth
    :blood => blood
  }
}

pub fn Refrain.melody(self) -> List<SungNote> { @couplet().first + @couplet().second }

pub fn Refrain.words(self) -> Text { words_of(@melody()) }

pub fn words_of(notes: [SungNote]) -> Text { notes.map(note => note.syllable).join("").trim() }

const halfway = music.eighths_in_round / 2

const pride = Couplet {
  first: set_line(
    "Stand tall, and call the light-ning down.",
    [:cat, :law, :cat, :law, :cup, :sky, :sit, :now],
    [:d4, :a4, :a4, :d5, :d5, :c5, :g4, :e4],
    [2, 3, 1, 1, 1, 2, 2, 4],
  ),
  second: set_line(
    "Make no great show be-fore the town.",
    [:day, :go, :day, :go, :see, :law, :cup, :now],
    [:f4, :f4, :g4, :b_flat4, :a4, :a4, :g4, :e4],
    [2, 1, 1, 3, 1, 3, 1, 4],
    start: halfway,
  ),
}

const oath = Couplet {
  first: set_line(
    "What the tongue has sworn by day,",
    [:cup, :cup, :cup, :cat, :law, :sky, :day],
    [:d4, :d4, :a3, :d4, :c4, :c4, :g3],
    [2, 2, 2, 2, 2, 2, 4],
  ),
  second: set_line(
    "night shall nev-er wash a-way.",
    [:sky, :cat, :bed, :bird, :law, :cup, :day],
    [:b_flat3, :b_flat3, :d4, :b_flat3, :a3, :g3, :a3],
    [2, 2, 2, 2, 2, 2, 4],
    start: halfway,
  ),
}

const patience = Couplet {
  first: set_line(
    "Wait for morn-ing. Let it be.",
    [:day, :law, :law, :sit, :bed, :sit, :see],
    [:a4, :g4, :f4, :a4, :g4, :f4, :e4],
    [3, 1, 2, 2, 3, 1, 4],
  ),
  second: set_line(
    "Morn-ing calms the wild-est sea.",
    [:law, :sit, :law, :cup, :sky, :bed, :see],
    [:f4, :e4, :d4, :f4, :e4, :d4, :c_sharp4],
    [3, 1, 2, 2, 3, 1, 4],
    start: halfway,
  ),
}

const mercy = Couplet {
  first: set_line(
    "O-pen the door to the one in the rain.",
    [:go, :bed, :cup, :law, :moon, :cup, :cup, :sit, :cup, :day],
    [:f4, :f4, :g4, :a4, :g4, :a4, :c5, :d5, :c5, :g4],
    [2, 1, 1, 2, 1, 1, 2, 1, 1, 4],
  ),
  second: set_line(
    "Mer-cy you give will come home a-gain.",
    [:bird, :see, :moon, :sit, :sit, :cup, :go, :cup, :day],
    [:b_flat4, :b_flat4, :c5, :d5, :d5, :d5, :c_sharp5, :d5, :e5],
    [2, 1, 1, 2, 1, 1, 2, 2, 4],
    start: halfway,
  ),
}

const truth = Couplet {
  first: set_line(
    "Say it a-loud, though the roof should fall.",
    [:day, :sit, :cup, :now, :go, :cup, :moon, :moon, :law],
    [:a4, :a4, :a4, :d5, :d5, :d5, :e5, :d5, :c5],
    [1, 1, 1, 3, 1, 1, 3, 1, 4],
  ),
  second: set_line(
    "A bur-ied word out-lives us all.",
    [:cup, :bed, :see, :bird, :now, :sit, :cup, :law],
    [:f4, :d5, :c5, :d5, :b_flat4, :a4, :b_flat4, :a4],
    [1, 2, 1, 3, 1, 2, 2, 4],
    start: halfway,
  ),
}

const blood = Couplet {
  first: set_line(
    "Blood re-mem-bers. Blood comes home.",
    [:cup, :see, :bed, :bird, :cup, :cup, :go],
    [:a3, :a3, :f4, :d4, :e4, :d4, :c4],
    [3, 1, 1, 3, 2, 2, 4],
  ),
  second: set_line(
    "Leave no kin to stand a-lone.",
    [:see, :go, :sit, :moon, :cat, :cup, :go],
    [:b_flat3, :b_flat3, :f4, :d4, :c_sharp4, :d4, :e4],
    [3, 1, 1, 3, 2, 2, 4],
    start: halfway,
  ),
}
