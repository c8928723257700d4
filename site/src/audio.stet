// Plays the car's sounds, if the visitor asks for them.
import browser
import widgets/toasts

import ./car
import ./noise { scatter }
import ./voices { Voice }

const sample_rate = 44_100
const loop_samples = 7 * sample_rate

// There's a volume for each voice.
type Mixer { context: AudioContext, volumes: List<GainNode> }

// A browser allows sound only after a click or a key press, so this is made when it's switched on.
var mixer: Mixer? = none

pub live is_on = @mixer is not none

pub action toggle() {
  overlap if running

  if @mixer is some(playing) {
    context = playing.context
    @mixer = none
    await context.close()
  } else if window.supports("AudioContext") {
    context = AudioContext()
    @mixer = Mixer { context, volumes: Voice.all.map(voice => start(context, voice)) }
  } else {
    toasts.show("This browser can't play sound.", kind: :error)
  }
}

task follow_the_car {
  run while @is_on

  while @mixer is some(mixer) {
    for voice in Voice.all {
      // Time stands still in a hidden tab, so a sound would never end there.
      loudness = if Window.is_visible() { voice.loudness(car.windshield) } else { 0.0 }
      mixer.volumes[Int(voice)].gain.set_target_at_time(loudness, mixer.context.current_time, 0.04)
    }

    await sleep(40ms)
  }
}

fn start(context: AudioContext, voice: Voice) -> GainNode {
  buffer = AudioBuffer(length: loop_samples, sample_rate: sample_rate)
  buffer.copy_to_channel(hiss(voice), 0)
  source = AudioBufferSourceNode(context, buffer: buffer, loop_value: true)
  filter = BiquadFilterNode(context, type: :bandpass, frequency: voice.hertz, q: voice.sharpness)
  volume = GainNode(context, gain: 0)
  source.connect(filter)
  filter.connect(volume)
  volume.connect(context.destination)
  source.start()
  volume
}

// The rain's hiss comes in taps, about forty a second, which each die away.
fn hiss(voice: Voice) -> List<F32> {
  var samples = List<F32>(), tap = 0.0
  for i in 0..loop_samples {
    tap = if scatter(i, -1) < 0.001 { scatter(i, -2) * scatter(i, -3) } else { 0.994 * tap }
    strength = if voice == :rain { 0.1 + 0.9 * tap } else { 1.0 }
    samples.push(F32(strength * (2.0 * scatter(i, Int(voice)) - 1.0)))
  }

  samples
}
