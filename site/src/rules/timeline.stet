// The open picture, and the states that Undo and Redo can bring back.
import ./design { Design }
import ./shelf { Entry }
import ./snapshot { Snapshot, packed, unpacked }

const steps_while_open = 200
const steps_saved = 20

// Both lists end with the state that's nearest to `now`.
pub type Timeline {
  pub readonly id: Int,
  pub readonly now: Design,
  pub readonly past: List<Snapshot>,
  pub readonly future: List<Snapshot> = [],
}
  claim every step in @past { unpacked(step) is not none }
  claim every step in @future { unpacked(step) is not none }

// A damaged step is passed over.
pub fn Timeline.of(entry: Entry) -> Timeline {
  // It starts with that picture's own steps, and no others.
  claim result.id == entry.id and result.now == entry.design and result.future.is_empty()
  claim result.past == entry.steps.filter(step => unpacked(step) is not none)

  past = entry.steps.filter(step => unpacked(step) is not none)
  Timeline { id: entry.id, now: entry.design, past }
}

pub fn Timeline.to_entry(self, name: Str) -> Entry {
  // The last 20 steps are saved with the picture, and saving takes none from the open one.
  claim result.id == @id and result.name == name and result.design == @now
  claim result.steps == @past.last_items(20)
  claim @leads_to(result)

  Entry { id: @id, name, design: @now, steps: @past.last_items(steps_saved) }
}

// It still does if the entry has been renamed, or has given up steps to make room.
pub fn Timeline.leads_to(self, entry: Entry) -> Bool {
  entry.id == @id and entry.design == @now and entry.steps == @past.last_items(entry.steps.size)
}

// The picture has had to take a new id.
pub fn Timeline.move_to(edit self, id: Int) { @id = id }

pub fn Timeline.record(edit self, design: Design) {
  // The only step that a change adds is the picture as it was.
  claim @id == old @id and @now == design and @future.is_empty()
  claim @past == (old @past + [packed(old @now)]).last_items(200)

  @past = (@past + [packed(@now)]).last_items(steps_while_open)
  @now = design
  @future.clear()
}

pub fn Timeline.undo(edit self) {
  // Undo brings back the latest step, and leaves the earlier ones.
  claim @id == old @id
  claim match (old @past).last() {
    none => identical(self, old self)
    some(step) => unpacked(step) == @now
      and @past + [step] == old @past
      and @future == old @future + [packed(old @now)]
  }

  step = @past.pop() else return
  @future.push(packed(@now))
  @now = unpacked(step) else panic("every step can be read")
}

pub fn Timeline.redo(edit self) {
  claim @id == old @id
  claim match (old @future).last() {
    none => identical(self, old self)
    some(step) => unpacked(step) == @now
      and @future + [step] == old @future
      and @past == old @past + [packed(old @now)]
  }

  step = @future.pop() else return
  @past.push(packed(@now))
  @now = unpacked(step) else panic("every step can be read")
}
