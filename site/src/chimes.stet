// Each tent has a note, which sounds when it's lit. So a solved camp plays its message as a round.
import browser
import ./game
import ./playback

// A pentatonic scale, in hertz, so that any tents sound well together.
const notes = [261.63, 329.63, 392.0, 440.0, 523.25, 587.33, 659.25, 783.99, 880.0, 1046.5]

pub var is_on = false

// A browser allows sound only after a press, so this is made when the sound is first turned on.
var audio: AudioContext? = none

pub fn toggle() {
  if @audio is none and window.supports("AudioContext") { @audio = AudioContext() }
  @is_on = not @is_on
}

task ring_on_each_beat {
  run while @is_on
  restart on playback.beat

  context = @audio else return
  for tent, blink in playback.blinks {
    if blink != :lit { continue }

    // The pitch rises along a chain, but only once that gives nothing away.
    step = if game.is_solved { Int(game.board.puzzle.answer.campers[tent].hops) } else { tent }
    ring(context, notes[step])
  }
}

fn ring(context: AudioContext, frequency: F64) {
  now = context.current_time
  tone = OscillatorNode(context, frequency: frequency, type: :sine)
  volume = GainNode(context)
  volume.gain.set_value_at_time(0.0, now)
  volume.gain.linear_ramp_to_value_at_time(0.08, now + 0.02)
  volume.gain.exponential_ramp_to_value_at_time(0.001, now + 1.2)
  tone.connect(volume)
  volume.connect(context.destination)
  tone.start(now)
  tone.stop(now + 1.2)
}
