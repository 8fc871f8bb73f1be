// The shapes that a mouth makes to sing a syllable.
import ../music { SungNote, Vowel }

// `low` and `high` are the mouth's two main resonances in hertz, by which we tell vowels apart.
// `voice` and `hiss` are how loud the vocal cords and the breath are.
pub data Mouth { low: F64, high: F64, voice: F64 = 1.0, hiss: F64 = 0.0, hiss_pitch: F64 = 5000.0 }

pub const consonant_seconds = 0.06

// The shape that's wanted this many seconds into a note.
pub fn mouth_for(note: SungNote, seconds: F64) -> Mouth {
  length = music.seconds(note.eighths)
  if seconds < consonant_seconds and opening(note.syllable) is some(shape) { return shape }
  if seconds > length - consonant_seconds and closing(note.syllable) is some(shape) { return shape }

  // A long note swells, and then eases off to leave room for a breath.
  progress = seconds / length
  shape = vowel_shape(note.vowel, progress > 0.7)
  Mouth { ..shape, voice: 0.85 + progress * (0.9 - 1.25 * progress) }
}

pub fn Mouth.move_toward(edit self, wanted: Mouth, fraction: F64) {
  @low += (wanted.low - @low) * fraction
  @high += (wanted.high - @high) * fraction
  @voice += (wanted.voice - @voice) * fraction
  @hiss += (wanted.hiss - @hiss) * fraction
  if wanted.hiss > 0.0 { @hiss_pitch = wanted.hiss_pitch }
}

// Some English vowels are really two, and a singer saves the second for the note's end.
table vowel_shape(vowel: Vowel, is_ending: Bool) -> Mouth {
  :day or :sky | true => Mouth { low: 360.0, high: 2100.0 }
  :now or :go  | true => Mouth { low: 390.0, high: 800.0 }
  :sky or :now | _    => Mouth { low: 740.0, high: 1180.0 }
  :day or :bed | _    => Mouth { low: 520.0, high: 1850.0 }
  :go          | _    => Mouth { low: 500.0, high: 900.0 }
  :cat         | _    => Mouth { low: 680.0, high: 1600.0 }
  :law         | _    => Mouth { low: 600.0, high: 900.0 }
  :cup         | _    => Mouth { low: 630.0, high: 1190.0 }
  :sit         | _    => Mouth { low: 410.0, high: 1950.0 }
  :see         | _    => Mouth { low: 300.0, high: 2250.0 }
  :moon        | _    => Mouth { low: 330.0, high: 850.0 }
  :bird        | _    => Mouth { low: 490.0, high: 1350.0 }
}

// Consonants are guessed from the spelling, which is near enough when the words are on the screen.
fn opening(syllable: Str) -> Mouth? {
  letters = syllable.lower_ascii()
  if letters.starts_with("th") { return consonant('v') }
  if letters.starts_with("sh") { return Mouth { ..try consonant('s'), hiss_pitch: 3000.0 } }
  if letters.starts_with("cy") { return consonant('s') }
  consonant(try letters.bytes.first())
}

// Only these few are worth hearing at the end of a sung syllable.
fn closing(syllable: Str) -> Mouth? {
  letter = try syllable.bytes.last_where(byte => byte is 'a'..='z')
  if letter is 's' | 't' | 'd' | 'l' | 'n' | 'g' { consonant(letter) } else { none }
}

table consonant(letter: u8) -> Mouth? {
  's'               => Mouth { low: 350.0, high: 1700.0, voice: 0.0, hiss: 1.0, hiss_pitch: 6200.0 }
  't'               => Mouth { low: 350.0, high: 1700.0, voice: 0.0, hiss: 0.6, hiss_pitch: 4300.0 }
  'c' or 'k'        => Mouth { low: 350.0, high: 1600.0, voice: 0.0, hiss: 0.6, hiss_pitch: 1900.0 }
  'f' or 'p' or 'h' => Mouth { low: 350.0, high: 1000.0, voice: 0.0, hiss: 0.3, hiss_pitch: 1500.0 }
  'b' or 'v'        => Mouth { low: 250.0, high: 950.0, voice: 0.15 }
  'd' or 'g'        => Mouth { low: 250.0, high: 1750.0, voice: 0.15 }
  'm'               => Mouth { low: 250.0, high: 1000.0, voice: 0.45 }
  'n'               => Mouth { low: 250.0, high: 1550.0, voice: 0.45 }
  'l' or 'r'        => Mouth { low: 350.0, high: 1100.0, voice: 0.6 }
  'w'               => Mouth { low: 300.0, high: 650.0, voice: 0.5 }
  'y'               => Mouth { low: 280.0, high: 2250.0, voice: 0.6 }
  else              => none
}
