// Runs before the page's own script. The page gets an AudioContext that renders to memory, with a
// clock that only moves when the test says so. Everything up to its destination is the real thing.
{
  const rate = 48000
  const recorder = { context: null, isAwake: false, clips: [], now: 0, rendering: null }
  window.recorder = recorder

  window.AudioContext = class extends OfflineAudioContext {
    constructor() {
      super(2, rate * TAPE_SECONDS, rate)
      recorder.context = this
    }

    async resume() {
      recorder.isAwake = true
    }
  }

  // The test learns from these what each song sounds like alone.
  const copyToChannel = AudioBuffer.prototype.copyToChannel
  AudioBuffer.prototype.copyToChannel = function (...args) {
    if (this.numberOfChannels == 1) recorder.clips.push(this)
    copyToChannel.apply(this, args)
  }

  function render() {
    if (!recorder.isAwake) throw Error("the page never woke the browser's sound")
    if (recorder.rendering) OfflineAudioContext.prototype.resume.call(recorder.context)
    else recorder.rendering = recorder.context.startRendering()
  }

  recorder.advance = async (seconds) => {
    const paused = recorder.context.suspend(recorder.now + seconds)
    render()
    await paused
    return (recorder.now = recorder.context.currentTime)
  }

  function encode(buffer, channel, wantedRate) {
    const samples = buffer.getChannelData(channel)
    const step = buffer.sampleRate / wantedRate
    const kept = new Float32Array(Math.floor(samples.length / step))
    for (let i = 0; i < kept.length; i++) kept[i] = samples[Math.floor(i * step)]
    return new Uint8Array(kept.buffer).toBase64()
  }

  recorder.finish = async (wantedRate) => {
    render()
    const tape = await recorder.rendering
    return {
      channels: [0, 1].map((channel) => encode(tape, channel, wantedRate)),
      clips: [...new Set(recorder.clips.map((clip) => encode(clip, 0, wantedRate)))],
    }
  }
}
