// Plays the score through Web Audio.
import browser
import ../show
import ../solid/curves { jitter, noise }
import ./score { Passage, accompany, notes }

// In seconds.
const beat_length = 0.15

pub var is_on = true

var audio: AudioContext? = none

pub fn toggle() { @is_on = not @is_on }

// The pianist waits for the title to go, since a browser allows no sound until it has had a click.
task play {
  run while @is_on and show.is_rolling and show.act != :title

  if @audio is none and window.supports("AudioContext") { @audio = AudioContext() }
  context = @audio else return
  await context.resume() catch _ { return }

  hiss = white_noise(context)
  var beat = 0, due = 0.0
  loop {
    _ = await Window.next_frame()
    if due > context.current_time + beat_length { continue }
    due = max(due, context.current_time)
    play_beat(context, hiss, beat, due)
    beat += 1
    due += beat_length
  }
}

fn current_passage() -> Passage {
  if show.act == :afternoon {
    return if show.shoot.card is none { accompany(show.shoot.afternoon) } else { :rag }
  }

  if show.house.applause > 0 { :ovation } else { :rag }
}

fn play_beat(context: AudioContext, hiss: AudioBuffer, beat: Size, due: F64) {
  passage = current_passage()
  for note in notes(passage, beat) { strike(context, note, due) }
  if passage == :crash { rustle(context, hiss, 350, due, 2) }
  if passage == :ovation {
    for hands in 0..7 {
      seed = F64(beat * 7 + hands)
      rustle(context, hiss, 1100 + 1500 * noise(seed), due + beat_length * noise(seed + 0.5), 0.12)
    }
  }
}

// Two strings that are a little out of tune make it a picture-house piano.
fn strike(context: AudioContext, note: Int, due: F64) {
  frequency = 440 * (F64(note - 69) / 12).exp2()
  volume = fading(context, 0.04, due, 0.9)
  for detune in [-7, 7] {
    string = OscillatorNode(context, frequency: frequency, detune: detune, type: :triangle)
    string.connect(volume)
    string.start(due)
    string.stop(due + 0.9)
  }
}

fn rustle(context: AudioContext, hiss: AudioBuffer, frequency: F64, due: F64, length: F64) {
  source = AudioBufferSourceNode(context, buffer: hiss, loop_value: true)
  filter = BiquadFilterNode(context, frequency: frequency, type: :bandpass)
  source.connect(filter)
  filter.connect(fading(context, 0.4, due, length))
  source.start(due)
  source.stop(due + length)
}

fn fading(context: AudioContext, loudness: F64, due: F64, length: F64) -> GainNode {
  volume = GainNode(context, gain: 0)
  volume.gain.set_value_at_time(loudness, due)
  volume.gain.exponential_ramp_to_value_at_time(0.0005, due + length)
  volume.connect(context.destination)
  volume
}

fn white_noise(context: AudioContext) -> AudioBuffer {
  samples = List.filled_by(20000, sample => F32(jitter(F64(sample))))
  buffer = AudioBuffer(length: samples.size, sample_rate: context.sample_rate)
  buffer.copy_to_channel(samples, 0)
  buffer
}
