// The game's noises. Each is a few short tones, so there are no recordings to load.
import browser
import ../rules/noises { Noise }
import ./options

// A tone glides between two pitches, in hertz. Its times are in seconds.
data Tone { from: F64, to: F64, length: F64, delay: F64 = 0.0, is_rough: Bool = false }

fn tones(noise: Noise) -> List<Tone> {
  match noise {
    :snap => [Tone { from: 180.0, to: 620.0, length: 0.18 }]
    :splash => [
      Tone { from: 520.0, to: 140.0, length: 0.12 },
      Tone { from: 300.0, to: 800.0, length: 0.08, delay: 0.09 },
    ]
    :wave => [
      Tone { from: 240.0, to: 45.0, length: 0.3, is_rough: true },
      Tone { from: 900.0, to: 110.0, length: 0.6 },
      Tone { from: 350.0, to: 950.0, length: 0.08, delay: 0.3 },
      Tone { from: 450.0, to: 1200.0, length: 0.07, delay: 0.45 },
    ]
    :knock => [Tone { from: 220.0, to: 90.0, length: 0.08 }]
    :croak =>
      [0.0, 0.14].map(delay => Tone { from: 130.0, to: 70.0, length: 0.13, delay, is_rough: true })
    :home => melody([523.0, 659.0, 784.0], 0.09)
    :finale => melody([392.0, 523.0, 659.0, 784.0, 659.0, 1047.0], 0.14)
  }
}

fn melody(pitches: [F64], beat: F64) -> List<Tone> {
  List.filled_by(pitches.size, i => Tone {
    from: pitches[i],
    to: pitches[i],
    length: 0.35,
    delay: beat * F64(i),
  })
}

var audio: AudioContext? = none

// A browser allows sound only after a click or a key press, so a person's hop calls this.
pub fn wake() {
  if not options.has_sound { return }
  if @audio is none and window.supports("AudioContext") { @audio = AudioContext() }
}

pub fn make(noise: Noise) {
  if not options.has_sound { return }
  context = @audio else return
  for tone in tones(noise) { play_tone(context, tone) }
}

fn play_tone(context: AudioContext, tone: Tone) {
  start = context.current_time + tone.delay
  end = start + tone.length
  source = OscillatorNode(context, type: if tone.is_rough { :sawtooth } else { :triangle })
  source.frequency.set_value_at_time(tone.from, start)
  source.frequency.exponential_ramp_to_value_at_time(tone.to, end)

  volume = GainNode(context)
  volume.gain.set_value_at_time(0.18, start)
  volume.gain.exponential_ramp_to_value_at_time(0.002, end)
  source.connect(volume)
  volume.connect(context.destination)
  source.start(start)
  source.stop(end)
}
