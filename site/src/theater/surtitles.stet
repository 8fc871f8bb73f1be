// The words that are being sung, with each syllable lit as its note comes.
import ../music { SungNote }
import ../score { Part }

pub view Surtitles(parts: List<Part>, is_singing: Bool) {
  <figcaption class.singing={is_singing} class.layered={parts.size > 2}>
    for part in parts key part.refrain.name {
      <p style.--refrain={part.refrain.color}>
        <small>
          match part.singers {
            :chorus => "Chorus "
            :audience(voices) => "{voices} voices "
          }
        </small>
        <span class="lyric">
          <span><Syllables notes={part.refrain.couplet().first}/></span>
          <span class="second"><Syllables notes={part.refrain.couplet().second}/></span>
        </span>
      </p>
    }
  </figcaption>
}

view Syllables(notes: List<SungNote>) {
  for note in notes key note.start {
    <span class="syllable" style.animation-delay="{note.start * music.ms_in_eighth}ms">
      {note.syllable}
    </span>
  }
}
