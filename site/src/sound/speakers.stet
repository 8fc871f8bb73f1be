// The speakers are a port, so that a test can hear what the page plays.
import ./mix { Sound }
import ./web_audio

pub port Speakers {
  // This fades out whatever was playing.
  play(sounds: [Sound])
  set_muted(is_muted: Bool)
}

pub data WebAudio {}

pub WebAudio is Speakers {
  fn play(self, sounds: [Sound]) { web_audio.play(sounds) }

  fn set_muted(self, is_muted: Bool) { web_audio.set_muted(is_muted) }
}
