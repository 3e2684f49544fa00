// What has happened in a pressing so far. The chart draws all of it. Its changes of layer are also
// read by the lesson, by the sounds, and by Round's claim that no layer leaves the cart twice.
import ./press { Change, Press }

pub const ticks_per_entry = 10

pub data Entry { tick: Size, bottled: Int, is_pedaling: Bool }

// `tick` is when the change began.
pub data ChangeEntry { tick: Size, position: Size, was_burst: Bool, was_tired: Bool }

pub data Logbook { entries: List<Entry> = [], changes: List<ChangeEntry> = [] }

pub fn Logbook.note(edit self, tick: Size, press: Press, is_pedaling: Bool) {
  if tick % ticks_per_entry == 0 {
    @entries.push(Entry { tick, bottled: press.row.drops(), is_pedaling })
  }
}

pub fn Logbook.note_change(edit self, tick: Size, change: Change) {
  (was_burst, was_tired) = (change.spent.cloth.is_burst(), change.spent.pulp.is_tired())
  @changes.push(ChangeEntry { tick, position: change.position, was_burst, was_tired })
}

// The drops that had been bottled by each tick, from the start to a finish.
pub fn Logbook.pace(self, last_tick: Size, last_bottled: Int) -> List<(Int, Int)> {
  var points: List<(Int, Int)> = [(0, 0)]
  for entry in @entries {
    if entry.tick < last_tick { points.push((entry.tick, entry.bottled)) }
  }

  points.push((last_tick, last_bottled))
  points
}

// The ticks at which each spell of pedaling began and ended.
pub fn Logbook.strokes(self) -> List<(Int, Int)> {
  var spells = List<(Int, Int)>()
  for entry in @entries {
    if not entry.is_pedaling { continue }
    began = entry.tick - ticks_per_entry
    if spells.last()?.1 == began {
      spells[spells.size - 1].1 = entry.tick
    } else {
      spells.push((began, entry.tick))
    }
  }

  spells
}
