// Plays what the synthesizer makes. It's behind a port, so that tests can hear it too.
import browser
import ./saves
import ./score { Strike }
import ./synth

pub port Speaker {
  play(strikes: [Strike], delay: F64)
  hush()
}

pub live is_muted = saves.muted.value

// Plays these strikes after `delay` seconds, over whatever is sounding already.
pub fn play(strikes: [Strike], delay: F64 = 0.0) {
  if not @is_muted { Speaker.play(strikes, delay) }
}

pub fn toggle_mute() { saves.muted.set(not @is_muted) }

// Mute may have been pressed in another tab.
task hush_when_muted {
  run while @is_muted

  Speaker.hush()
}

// A browser allows sound only after a click or a key press, so this is made for the first sound.
var audio: AudioContext? = none

// Every sound goes through this node, so dropping it silences them all.
var output: GainNode? = none

pub data WebAudio {}

pub WebAudio is Speaker {
  fn play(self, strikes: [Strike], delay: F64) { start_sound(synth.render(strikes), delay) }

  fn hush(self) { drop_output() }
}

fn start_sound(samples: [F32], delay: F64) {
  if @audio is none and window.supports("AudioContext") { @audio = AudioContext() }
  context = @audio else return
  if context.state != :running { wake(context) }

  buffer = AudioBuffer(length: samples.size, sample_rate: synth.sample_rate)
  buffer.copy_to_channel(samples, 0)
  source = AudioBufferSourceNode(context, buffer: buffer)
  source.connect(output_of(context))
  source.start(context.current_time + delay)
}

// A phone suspends the sound for a call, or when it's locked. If it can't resume, the trace
// remains.
action wake(context: AudioContext) {
  overlap if running

  await context.resume() catch _ {}
}

fn output_of(context: AudioContext) -> GainNode {
  if @output is some(output) { return output }
  node = GainNode(context)
  node.connect(context.destination)
  @output = node
  node
}

fn drop_output() {
  if @output is some(output) { output.disconnect() }
  @output = none
}
