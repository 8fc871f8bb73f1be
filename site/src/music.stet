// What a tune is made of, and the chords that every tune is written over.

// Time is counted in eighth notes. Every refrain lasts one round, which is four bars.
pub const eighths_in_bar = 8
pub const eighths_in_round = 32
pub const ms_in_eighth = 240

// The key is a MIDI number, where 60 is middle C.
pub table Pitch | key: Int {
  g3            | 55
  a3            | 57
  b_flat3       | 58
  c4            | 60
  c_sharp4      | 61
  d4            | 62
  e4            | 64
  f4            | 65
  g4            | 67
  a4            | 69
  b_flat4       | 70
  c5            | 72
  c_sharp5      | 73
  d5            | 74
  e5            | 76
}

// Each vowel is named for a word that has it.
pub type Vowel = cat | law | cup | sit | see | bed | day | sky | now | go | moon | bird

// A syllable that ends a word ends with a space.
pub data SungNote { syllable: Text, vowel: Vowel, pitch: Pitch, start: Int, eighths: Int }

pub data Chord { root: Int, is_major: Bool }

// The old lament bass, which falls from D to A with a chord to each bar. Since all the refrains
// are written over it, any of them can be sung together.
pub const ground: List<Chord> = [
  Chord { root: 50, is_major: false },
  Chord { root: 48, is_major: true },
  Chord { root: 46, is_major: true },
  Chord { root: 45, is_major: true },
]

pub fn Chord.keys(self) -> List<Int> {
  [@root, @root + (if @is_major { 4 } else { 3 }), @root + 7]
}

pub fn seconds(eighths: Int) -> F64 { F64(eighths * ms_in_eighth) / 1000.0 }

// Sets a line of words to music, with a vowel, a pitch and a length for each syllable. Hyphens
// divide a word into its syllables.
pub fn set_line(
  words: Str,
  vowels: [Vowel],
  pitches: [Pitch],
  lengths: [Int],
  start: Int = 0,
) -> List<SungNote> {
  syllables = "{words.replace(" ", " -")} ".split('-').list()
  if [vowels.size, pitches.size, lengths.size].any(size => size != syllables.size) {
    panic("each syllable needs a vowel, a pitch and a length")
  }

  List.filled_by(syllables.size, i => SungNote {
    syllable: syllables[i],
    vowel: vowels[i],
    pitch: pitches[i],
    start: start + lengths[..i].sum(),
    eighths: lengths[i],
  })
}
