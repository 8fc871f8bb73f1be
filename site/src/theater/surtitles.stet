// The words that are being sung, with each syllable lit as its note comes.
import ../music
import ../score { Part }

pub view Surtitles(parts: List<Part>, is_singing: Bool) {
  <figcaption class.singing={is_singing}>
    for part in parts key part.refrain.name {
      <p style.--refrain={part.refrain.color}>
        <small>
          match part.singers {
            :chorus => "Chorus "
            :audience(voices) => "{voices} voices "
          }
        </small>
        <span class="lyric">
          for note in part.refrain.notes() key note.start {
            <span style.animation-delay="{note.start * music.ms_in_eighth}ms">{note.syllable}</span>
          }
        </span>
      </p>
    }
  </figcaption>
}
