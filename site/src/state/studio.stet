// The picture that's being worked on, the tools that change it, and its history.
import ../rules/design { Design }
import ../rules/grid { Cell, Side }
import ../rules/puzzle { Puzzle }
import ../rules/shelf { Shelf }
import ../rules/timeline { Timeline }
import ../rules/tools { Tool, ToolStroke }
import ../rules/work { Work }
import ./saving
import ./shelf_slot { shelf_slot }

live stored = shelf_slot(
  on.new_id: if @history.id == value.from { @history.move_to(value.to) },
  on.change: follow_open_entry(),
)

pub live saver = saving.saver(@stored)

pub live loss = @stored.value.loss
pub live entries = @stored.value.entries
pub live open_entry = @entries[0]

// The picture and its givens, without the stroke that's under way.
live kept = @open_entry.design

var history = Timeline.of(@open_entry)
var stroke: ToolStroke? = none

pub var tool = Tool.pen
pub var is_mirrored = false
pub var is_plain_view = false

// All that the page shows comes from this, so nothing can lag behind the picture.
pub live current = Puzzle(@stroke?.applied_to(@kept) else @kept)

pub live can_undo = not @history.past.is_empty()
pub live can_redo = not @history.future.is_empty()

// Undo never has another picture's steps, or those of a state that has been replaced.
tested claim @history.id == @open_entry.id and @history.now == @kept

pub fn read_again() { @stored.read_again() }

pub fn dismiss_loss() { @saver.change_shelf(it => it.loss = none) }

pub fn choose_tool(chosen: Tool) {
  if @stroke is some(stroke) and stroke.layer != chosen.layer { end_stroke() }
  @tool = chosen
}

pub fn toggle_mirror() { @is_mirrored = not @is_mirrored }

pub fn set_plain_view(is_on: Bool) { @is_plain_view = is_on }

// Nothing is saved until the stroke ends.
pub fn begin_stroke(cell: Cell, always_erases: Bool) {
  end_stroke()
  @stroke = ToolStroke(@kept, @tool, cell, always_erases, @is_mirrored)
}

pub fn extend_stroke(cell: Cell) {
  if edit @stroke is some(stroke) { stroke.move_to(cell, @tool) }
}

pub fn end_stroke() {
  if @stroke.take() is some(ended) { record_step(ended.applied_to(@kept)) }
}

pub fn abandon_stroke() { @stroke = none }

// Makes a change that Undo takes back as one step.
pub fn change(changed: fn(Design) -> Design) {
  end_stroke()
  record_step(changed(@kept))
}

pub fn remove_givens() { change(design => Design(design.picture)) }

pub fn resize(width: Side, height: Side) {
  end_stroke()
  if width == @kept.picture.width and height == @kept.picture.height { return }
  @history.resize(width, height)
  save_open_picture()
}

fn record_step(design: Design) {
  if design == @kept { return }
  @history.record(design)
  save_open_picture()
}

pub fn step_back() {
  end_stroke()
  if not @can_undo { return }
  @history.undo()
  save_open_picture()
}

pub fn step_forward() {
  end_stroke()
  if not @can_redo { return }
  @history.redo()
  save_open_picture()
}

fn save_open_picture() {
  entry = @history.to_entry(@open_entry.name)
  @saver.change_shelf(it => it.update(entry))
}

pub fn rename(name: Str) {
  id = @open_entry.id
  @saver.change_shelf(it => it.rename(id, name))
}

pub fn start(name: Str, design: Design) { @saver.change_shelf(it => it.add(name, design)) }

pub fn open(id: Int) { @saver.change_shelf(it => it.open(id)) }

pub fn delete(id: Int) { @saver.change_shelf(it => it.remove(id)) }

// Returns how many of them were new.
pub fn restore(works: [Work]) -> Int {
  // Otherwise a picture that another tab has deleted could be skipped as already here.
  @stored.retry()
  @saver.change_shelf(it => it.restore(works))
}

// Otherwise Undo, a resize or the end of a stroke would save an old picture over a different one.
fn follow_open_entry() {
  if @history.leads_to(@open_entry) { return }
  (@history, @stroke) = (Timeline.of(@open_entry), none)
}
