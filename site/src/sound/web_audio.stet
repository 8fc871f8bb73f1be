// Plays sounds through the browser's Web Audio.
import browser
import worker
import ./band
import ./mix { Clip, Sound }
import ./signal

var rig: Rig? = none
var playing: List<(AudioBufferSourceNode, GainNode)> = []
var is_muted = false

var clips = Map<Clip, AudioBuffer>()

pub fn play(sounds: [Sound]) {
  fade_out()
  if sounds.is_empty() { return }

  // A browser allows sound only after a click or a key press, so this waits for the first sound.
  if @rig is none and window.supports("AudioContext") { @rig = Rig(AudioContext(), @is_muted) }
  ready = @rig else return
  wake(ready.context)
  buffers = sounds.map(sound => buffer_for(sound.clip))
  now = ready.context.current_time + 0.03
  for i, sound in sounds { @playing.push(ready.schedule(sound, buffers[i], now)) }
}

// The rig is replaced, since its echo and any fading sounds would otherwise still be heard.
pub fn stop() {
  used = @rig else return
  for (source, _) in @playing { source.stop() }

  @playing.clear()
  used.master.disconnect()
  @rig = Rig(used.context, @is_muted)
}

pub fn set_muted(is_off: Bool) {
  @is_muted = is_off
  ready = @rig else return
  ready.master.gain.set_target_at_time(master_volume(is_off), ready.context.current_time, 0.03)
}

// A phone puts the sound to sleep when it's locked, or takes a call.
action wake(context: AudioContext) {
  restart if running

  await context.resume() catch _ { return }
}

fn fade_out() {
  now = @rig?.context.current_time else return
  for (source, volume) in @playing {
    volume.gain.set_target_at_time(0.0, now, 0.08)
    source.stop(now + 0.5)
  }

  @playing.clear()
}

// A song takes a moment to synthesize, so they're all made in the background before they're wanted.
task rehearse {
  run while @rig is not none

  for clip in mix.slow_clips() {
    samples = await worker.run(() => clip.samples()) else return
    _ = keep(clip, samples)
  }
}

fn buffer_for(clip: Clip) -> AudioBuffer {
  if @clips.get(clip) is some(kept) { kept } else { keep(clip, clip.samples()) }
}

fn keep(clip: Clip, samples: [F32]) -> AudioBuffer {
  buffer = AudioBuffer(length: samples.size, sample_rate: signal.sample_rate)
  buffer.copy_to_channel(samples, 0)
  @clips[clip] = buffer
  buffer
}

fn master_volume(is_off: Bool) -> F64 {
  if is_off { 0.0 } else { 0.8 }
}

// Sounds go into the theater, which adds its echo, and out through the master volume.
data Rig { context: AudioContext, theater: GainNode, master: GainNode }

fn Rig.new(context: AudioContext, is_off: Bool) -> Rig {
  theater = GainNode(context)
  master = GainNode(context, gain: master_volume(is_off))

  // The limiter keeps the finale from distorting, however many refrains have survived.
  limiter = DynamicsCompressorNode(context, threshold: -6, knee: 6, ratio: 12)
  echo = ConvolverNode(context, buffer: echo_buffer(context.sample_rate))
  theater.connect(limiter)
  theater.connect(echo).connect(GainNode(context, gain: 0.7)).connect(limiter)
  limiter.connect(master).connect(context.destination)
  Rig { context, theater, master }
}

fn echo_buffer(rate: F64) -> AudioBuffer {
  (left, right) = (band.echo(rate, 1), band.echo(rate, 2))
  buffer = AudioBuffer(length: left.size, number_of_channels: 2, sample_rate: rate)
  buffer.copy_to_channel(left, 0)
  buffer.copy_to_channel(right, 1)
  buffer
}

fn Rig.schedule(
  self,
  sound: Sound,
  buffer: AudioBuffer,
  now: F64,
) -> (AudioBufferSourceNode, GainNode) {
  source = AudioBufferSourceNode(@context, buffer: buffer)
  volume = GainNode(@context, gain: sound.volume)
  source.connect(volume).connect(StereoPannerNode(@context, pan: sound.pan)).connect(@theater)
  source.start(now + sound.at)
  (source, volume)
}
