// What the browser remembers between visits.
import json { Json }
import storage
import ./rules/shift { Shift }

// `best` has the most bags that ever got home on each shift, by the shift's name.
data Progress { best: Map<Text, u8> = Map(), is_muted: Bool = false }
Progress is Json

live progress = storage.slot("wrong-bag", Progress {})
pub live is_muted = @progress.value.is_muted

pub fn toggle_sound() { @progress.change(it => it.is_muted = not it.is_muted) }

pub fn best(shift: Shift) -> u8? { @progress.value.best.get(shift.name) }

pub fn record(shift: Shift, score: u8) {
  @progress.change(it => it.best[shift.name] = max(score, it.best.get(shift.name) else 0))
}
