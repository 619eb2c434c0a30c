// The open picture, and what Undo, Redo and a larger size can bring back.
import ./design { Design }
import ./grid { Side }
import ./shelf { Entry }
import ./snapshot { Snapshot, packed, unpacked }

const steps_while_open = 200
const steps_saved = 20

// Both lists end with the state that's nearest to `now`.
pub type Timeline {
  pub readonly id: Int,
  pub readonly now: Design,
  pub readonly past: List<Snapshot>,
  pub readonly future: List<Snapshot> = [],
  // The picture from before it was resized, for as long as only its size has changed.
  pub readonly uncropped: Design? = none,
}
  claim if @uncropped is some(whole) { resizes_to(whole, @now) }
  claim every step in @past { unpacked(step) is not none }
  claim every step in @future { unpacked(step) is not none }

fn resizes_to(whole: Design, design: Design) -> Bool {
  whole.resized(design.picture.width, design.picture.height) == design
}

fn uncropped_in(entry: Entry) -> Design? {
  whole = try unpacked(try entry.uncropped)
  if resizes_to(whole, entry.design) { whole } else { none }
}

// A damaged step is passed over, and so is an uncropped picture that this one wasn't cut from.
pub fn Timeline.of(entry: Entry) -> Timeline {
  // It starts with that picture's own steps, and no others.
  claim result.id == entry.id and result.now == entry.design and result.future.is_empty()
  claim result.past == entry.steps.filter(step => unpacked(step) is not none)

  past = entry.steps.filter(step => unpacked(step) is not none)
  Timeline { id: entry.id, now: entry.design, past, uncropped: uncropped_in(entry) }
}

pub fn Timeline.to_entry(self, name: Str) -> Entry {
  // The last 20 steps are saved with the picture, and saving takes none from the open one.
  claim result.id == @id and result.name == name and result.design == @now
  claim result.steps == @past.last_items(20)
  claim @leads_to(result)

  // What was cropped is still there when the picture is opened again.
  claim Timeline.of(result).uncropped == @uncropped

  Entry {
    id: @id,
    name,
    design: @now,
    steps: @past.last_items(steps_saved),
    uncropped: @uncropped.map(whole => packed(whole)),
  }
}

// It still does if the entry has been renamed, or has given up steps to make room.
pub fn Timeline.leads_to(self, entry: Entry) -> Bool {
  entry.id == @id and entry.design == @now and entry.steps == @past.last_items(entry.steps.size)
}

// The picture has had to take a new id.
pub fn Timeline.move_to(edit self, id: Int) { @id = id }

pub fn Timeline.record(edit self, design: Design) {
  // The only step that a change adds is the picture as it was.
  claim @id == old @id and @now == design and @future.is_empty() and @uncropped is none
  claim @past == (old @past + [packed(old @now)]).last_items(200)

  @past = (@past + [packed(@now)]).last_items(steps_while_open)
  (@now, @uncropped) = (design, none)
  @future.clear()
}

pub fn Timeline.whole(self) -> Design { @uncropped else @now }

// A keyboard passes through other sizes on its way to the one that's wanted, so each size is cut
// from the same picture.
pub fn Timeline.resize(edit self, width: Side, height: Side) {
  // It's one step, and it leaves the picture that the next size is cut from as it was.
  claim @id == old @id and @now == (old @whole()).resized(width, height) and @future.is_empty()
  claim @past == (old @past + [packed(old @now)]).last_items(200)
  claim @whole() == old @whole()

  whole = @whole()
  @record(whole.resized(width, height))
  if @now != whole { @uncropped = whole }
}

pub fn Timeline.undo(edit self) {
  // Undo brings back the latest step, and leaves the earlier ones.
  claim @id == old @id
  claim match (old @past).last() {
    none => identical(self, old self)
    some(step) => unpacked(step) == @now
      and @past + [step] == old @past
      and @future == old @future + [packed(old @now)]
  }

  step = @past.pop() else return
  @future.push(packed(@now))
  @now = unpacked(step) else panic("every step can be read")
  @uncropped = none
}

pub fn Timeline.redo(edit self) {
  claim @id == old @id
  claim match (old @future).last() {
    none => identical(self, old self)
    some(step) => unpacked(step) == @now
      and @future + [step] == old @future
      and @past == old @past + [packed(old @now)]
  }

  step = @future.pop() else return
  @past.push(packed(@now))
  @now = unpacked(step) else panic("every step can be read")
  @uncropped = none
}
