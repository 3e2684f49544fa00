// Plays the cues, with no recordings.
import browser
import storage
import ./cues { Cue }

// If this can't be saved it still lasts for the visit, which isn't worth a notice over the game.
live muted = storage.slot("muted", false, shows_notice: false)
pub live is_muted = @muted.value

// A browser allows sound only after a click or a key press, so this is made by the first of those.
var audio: AudioContext? = none

pub fn toggle() { @muted.set(not @is_muted) }

// A finger going down doesn't count as a click, so this is called again when it comes up.
pub action wake() {
  restart if running

  if @audio is none and window.supports("AudioContext") { @audio = AudioContext() }
  context = @audio else return

  // If the browser refuses, the game is silent, and nothing else is lost.
  if context.state != :running {
    await context.resume() catch _ { return }
  }
}

// A note slides from one pitch to another, in hertz, while it dies away.
pub data Note {
  from: F64,
  to: F64,
  seconds: F64,
  volume: F64,
  delay: F64 = 0.0,
  is_rough: Bool = false,
}

fn chime(pitch: F64, delay: F64) -> Note {
  Note { from: pitch, to: pitch, seconds: 0.9, volume: 0.12, delay }
}

fn notes_of(cue: Cue) -> List<Note> {
  match cue {
    :plip(level) => {
      pitch = 330.0 + 520.0 * level + F64(Random.below(90))
      [Note { from: pitch, to: pitch * 1.7, seconds: 0.07, volume: 0.06 }]
    }
    :creak => [Note { from: 62.0, to: 88.0, seconds: 0.14, volume: 0.06, is_rough: true }]
    :alarm => [Note { from: 190.0, to: 300.0, seconds: 0.13, volume: 0.08, is_rough: true }]
    :cork => [Note { from: 180.0, to: 760.0, seconds: 0.08, volume: 0.3 }, chime(1047.0, 0.08)]
    :burst => [170.0, 233.0, 610.0].map(from => Note {
      from,
      to: 30.0,
      seconds: 0.5,
      volume: 0.12,
      is_rough: true,
    })
    :layer_out => [Note { from: 240.0, to: 70.0, seconds: 0.45, volume: 0.08, is_rough: true }]
    :layer_in => [Note { from: 150.0, to: 60.0, seconds: 0.16, volume: 0.3 }, chime(784.0, 0.0)]
    :fanfare => [chime(523.0, 0.2), chime(659.0, 0.35), chime(784.0, 0.5), chime(1047.0, 0.65)]
    :bell => [chime(392.0, 0.0), chime(311.0, 0.45)]
  }
}

pub fn play(cue: Cue) {
  // A muted game starts no sound. Otherwise no cue is silent, and none of its notes is left out.
  claim if old @is_muted { Speaker.play never called } else { Speaker.play called }
  claim after notes_of(_) returned notes {
    every note in notes { Speaker.play(note) called }
  }

  if @is_muted { return }
  for note in notes_of(cue) { Speaker.play(note) }
}

// Every note goes through this port, so that a test can listen.
pub port Speaker {
  play(note: Note)
}

pub data WebAudio {}

pub WebAudio is Speaker {
  fn play(self, note: Note) {
    context = sound.audio else return
    if context.state == :running { play_note(context, note) }
  }
}

fn play_note(context: AudioContext, note: Note) {
  start = context.current_time + note.delay
  end = start + note.seconds
  tone = OscillatorNode(context, type: if note.is_rough { :sawtooth } else { :sine })
  tone.frequency.set_value_at_time(note.from, start)
  tone.frequency.exponential_ramp_to_value_at_time(note.to, end)
  volume = GainNode(context, gain: 0.0)
  volume.gain.set_value_at_time(0.0, start)
  volume.gain.linear_ramp_to_value_at_time(note.volume, start + 0.008)
  volume.gain.exponential_ramp_to_value_at_time(0.001, end)
  tone.connect(volume)
  volume.connect(context.destination)
  tone.start(start)
  tone.stop(end)
}
