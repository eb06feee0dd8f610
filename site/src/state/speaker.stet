// The box's voice, made from sine waves. It's behind a port so that tests can listen to it.
import browser
import random
import ../rules/music { Pitch, frequency }

pub port Speaker {
  // Some browsers start sound only during a click or a key press, so call this in one that will
  // lead to notes later.
  warm_up()

  // `pan` goes from -1 on the left to 1 on the right. A wrong note has a buzz added to it.
  pluck(pitch: Pitch, pan: F64, is_wrong: Bool)
}

// One of the ways in which a steel tooth vibrates.
data Partial { ratio: F64, volume: F64, seconds: F64 }

// A bar that's clamped at one end has its next mode at 6.27 times the first, which is the "ting".
// The partial just above 1 beats slowly against the note, and makes it shimmer.
const tooth = [
  Partial { ratio: 1.0, volume: 0.2, seconds: 2.4 },
  Partial { ratio: 1.003, volume: 0.05, seconds: 1.8 },
  Partial { ratio: 2.0, volume: 0.035, seconds: 0.8 },
  Partial { ratio: 6.27, volume: 0.045, seconds: 0.22 },
  Partial { ratio: 11.3, volume: 0.015, seconds: 0.05 },
]

const buzz = Partial { ratio: 0.26, volume: 0.07, seconds: 0.35 }
const echo_seconds = 1.4

data Studio { context: AudioContext, input: GainNode }

// This is made when it's first needed, since a page that has only just loaded may not make sound.
var studio: Studio? = none

// While the sound is suspended its clock stands still, and notes would pile up and come all at
// once. So a note waits this long for it to wake, and is then dropped.
const max_wait = 500ms

pub data WebAudio {}

pub WebAudio is Speaker {
  fn warm_up(self) { open_studio() }

  fn pluck(self, pitch: Pitch, pan: F64, is_wrong: Bool) { play(pitch, pan, is_wrong) }
}

fn open_studio() {
  if @studio is none and window.supports("AudioContext") { @studio = new_studio() }
  if @studio is some(studio) and studio.context.state != :running { wake(studio.context) }
}

action play(pitch: Pitch, pan: F64, is_wrong: Bool) {
  overlap if running

  open_studio()
  Studio { context, input } = @studio else return
  if context.state != :running {
    asked = Clock.monotonic()
    await context.resume() catch _ { return }
    if Clock.monotonic() - asked > max_wait { return }
  }

  panner = StereoPannerNode(context, pan: pan)
  panner.connect(input)
  for partial in tooth { ring(context, panner, frequency(pitch), partial, :sine) }
  if is_wrong { ring(context, panner, frequency(pitch), buzz, :sawtooth) }
}

// A phone suspends a page's sound when the page is put away, or when a call comes.
action wake(context: AudioContext) {
  overlap if running

  await context.resume() catch _ { return }
}

fn ring(context: AudioContext, out: AudioNode, hertz: F64, partial: Partial, wave: OscillatorType) {
  start = context.current_time + 0.01
  tone = OscillatorNode(context, frequency: hertz * partial.ratio, type: wave)
  envelope = GainNode(context, gain: 0.0)
  envelope.gain.set_value_at_time(0.0, start)
  envelope.gain.linear_ramp_to_value_at_time(partial.volume, start + 0.003)
  envelope.gain.exponential_ramp_to_value_at_time(0.0001, start + partial.seconds)
  tone.connect(envelope)
  envelope.connect(out)
  tone.start(start)
  tone.stop(start + partial.seconds)
}

// The notes go out both dry and through a small room. A compressor keeps chords from clipping.
fn new_studio() -> Studio {
  context = AudioContext()
  input = GainNode(context)
  room = ConvolverNode(context, buffer: room_echo(context))
  room_volume = GainNode(context, gain: 0.3)
  compressor =
    DynamicsCompressorNode(context, threshold: -9.0, knee: 6.0, ratio: 20.0, attack: 0.001)

  // A compressor turns quiet sounds up, and this turns them back down.
  output = GainNode(context, gain: 0.68)
  input.connect(compressor)
  input.connect(room)
  room.connect(room_volume)
  room_volume.connect(compressor)
  compressor.connect(output)
  output.connect(context.destination)
  Studio { context, input }
}

// A burst of noise that dies away sounds like a room's answer to a click.
fn room_echo(context: AudioContext) -> AudioBuffer {
  length = (context.sample_rate * echo_seconds).to_int_clamped(1, 1_000_000)
  echo = AudioBuffer(length: length, number_of_channels: 2, sample_rate: context.sample_rate)
  var noise = random.new(1)
  for channel in 0..2 {
    samples = List.filled_by(length, at => {
      F32((noise.float() * 2.0 - 1.0) * (1.0 - F64(at) / F64(length)).powi(4))
    })

    echo.copy_to_channel(samples, channel)
  }

  echo
}
