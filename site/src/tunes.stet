// Which sounds a turn makes, and their notes.
import ./rules/drift { Scene }
import ./rules/gutter { Gutter }

pub type Cue = ripple | plop | burst | gurgle | chime

// A note slides between two pitches, in hertz. Its start and length are in seconds.
pub data Note { start: F64 = 0.0, length: F64, from: F64, to: F64, volume: F64 = 0.1 }

pub fn cues(gutter: Gutter, before: Scene, after: Scene) -> List<Cue> {
  var heard: List<Cue> = [if before.twig == after.twig { :ripple } else { :plop }]
  water = Scene { ..before, twig: after.twig }.water(gutter)
  if water.any(split => split.left.bursts or split.right.bursts) { heard.push(:burst) }
  if gutter.junctions[after.boat].kind == :drain { heard.push(:gurgle) }
  if gutter.junctions[after.boat].kind == :home { heard.push(:chime) }
  heard
}

pub fn Cue.notes(self) -> List<Note> {
  match self {
    :ripple => [Note { ..bubble(0.0, 620.0), volume: 0.025 }]
    :plop => [bubble(0.08, 260.0), bubble(0.19, 520.0)]
    :burst => List.filled_by(8, i => bubble(0.04 * F64(i), 180.0 + F64(i * 170 % 430)))
    :gurgle => List.filled_by(6, i => bubble(0.75 + 0.12 * F64(i), 330.0 - 40.0 * F64(i)))
    :chime => List.filled_by(4, i => bell(0.7 + 0.14 * F64(i), [523.25, 659.25, 783.99, 1046.5][i]))
  }
}

// A bubble's pitch rises as it nears the surface.
fn bubble(start: F64, pitch: F64) -> Note {
  Note { start, length: 0.13, from: pitch, to: 2.2 * pitch }
}

fn bell(start: F64, pitch: F64) -> Note { Note { start, length: 1.2, from: pitch, to: pitch } }
