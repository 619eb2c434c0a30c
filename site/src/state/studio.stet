// The saved pictures, the one that's being worked on, and its history.
import json
import storage

import ../rules/design { Design }
import ../rules/edits { flooded }
import ../rules/grid { Cell, Side }
import ../rules/picture { Picture }
import ../rules/puzzle { Puzzle }
import ../rules/rescue { rescued, without_steps }
import ../rules/samples
import ../rules/shelf { Shelf, Work }
import ../rules/stroke { Stroke }
import ../rules/timeline { Timeline }
import ./print_setup
import ./unsaved

pub type Tool = pen | bucket | give

const shelf_key = "shelf"

// The slot falls back on this if there's no saved text, or if any of it is damaged. It keeps a copy
// of damaged text before it saves over it.
var fallback = read_fallback()

live saved = storage.slot(
  shelf_key,
  @fallback,
  area: :unsent,
  shows_notice: false,
  on.outside_change: catch_up(),
)

pub live is_waiting = @saved.has_failed
pub live loss = @saved.value.loss
pub live entries = @saved.value.entries
pub live open_entry = @entries[0]

// The picture and its givens, without the stroke that's under way.
live kept = @open_entry.design

// While changes wait for room, this is what was saved when this tab last looked.
var base: Shelf? = none

var history = Timeline.of(@open_entry)

// It's over the givens' mask if the tool is Give, and otherwise over the picture.
var stroke: Stroke<Bool>? = none

pub var tool = Tool.pen
pub var is_mirrored = false
pub var is_plain_view = false

// All that the page shows comes from this, so nothing can lag behind the picture.
pub live current = Puzzle(if @stroke is some(stroke) { stroked(stroke) } else { @kept })

pub live can_undo = not @history.past.is_empty()
pub live can_redo = not @history.future.is_empty()

// Undo never has another picture's steps, or those of a state that has been replaced.
tested claim @history.id == @open_entry.id and @history.now == @kept

fn fresh_shelf() -> Shelf { Shelf("Time for tea", Design(samples.teacup)) }

fn read_fallback() -> Shelf {
  rescued(Storage.get(:unsent, shelf_key) else return fresh_shelf(), fresh_shelf())
}

// It's none if the saved text is damaged.
fn read_newest() -> Shelf? {
  json.try_decode<Shelf>(Storage.get(:unsent, shelf_key) else return fresh_shelf())
}

fn catch_up() {
  if @saved.found is none { @fallback = read_fallback() }
  follow_open_entry()
}

pub fn read_again() { @saved.read_again() }

pub fn dismiss_loss() { save(it => it.loss = none) }

pub fn choose_tool(chosen: Tool) {
  // A stroke either paints or gives, so it can't go on from one to the other.
  if (chosen == :give) != (@tool == :give) { end_stroke() }
  @tool = chosen
}

pub fn toggle_mirror() { @is_mirrored = not @is_mirrored }

pub fn set_plain_view(is_on: Bool) { @is_plain_view = is_on }

// A stroke that begins on a filled cell erases, and with Give, one that begins on a given takes
// givens back. Nothing is saved until it ends.
pub fn begin_stroke(cell: Cell, always_erases: Bool) {
  end_stroke()
  before = if @tool == :give { @kept.mask() } else { @kept.picture }
  is_filling = not always_erases and not before.at(cell)
  grid = if @tool == :bucket { poured(cell, is_filling) } else { before }
  @stroke = Stroke(grid, cell, is_filling, is_mirrored: @is_mirrored)
}

fn poured(cell: Cell, is_filling: Bool) -> Picture {
  one_side = flooded(@kept.picture, cell, is_filling)
  if @is_mirrored { flooded(one_side, one_side.opposite(cell), is_filling) } else { one_side }
}

pub fn extend_stroke(cell: Cell) {
  if edit @stroke is some(stroke) {
    // The bucket only fills where it's pressed, but the pen may take over from wherever it's got
    // to.
    if @tool == :bucket { stroke.skip_to(cell) } else { stroke.extend_to(cell) }
  }
}

pub fn end_stroke() {
  if @stroke.take() is some(ended) { keep(stroked(ended)) }
}

fn stroked(stroke: Stroke<Bool>) -> Design {
  if @tool == :give {
    Design.of(@kept.picture, stroke.grid)
  } else {
    @kept.with_picture(stroke.grid)
  }
}

pub fn abandon_stroke() { @stroke = none }

// Makes a change that Undo takes back as one step.
pub fn change(changed: fn(Design) -> Design) {
  end_stroke()
  keep(changed(@kept))
}

pub fn remove_givens() { change(design => Design(design.picture)) }

pub fn resize(width: Side, height: Side) {
  end_stroke()
  if width == @kept.picture.width and height == @kept.picture.height { return }
  @history.resize(width, height)
  save_history()
}

fn keep(design: Design) {
  if design == @kept { return }
  @history.record(design)
  save_history()
}

pub fn step_back() {
  end_stroke()
  if not @can_undo { return }
  @history.undo()
  save_history()
}

pub fn step_forward() {
  end_stroke()
  if not @can_redo { return }
  @history.redo()
  save_history()
}

fn save_history() {
  entry = @history.to_entry(@open_entry.name)
  save(it => it.update(entry))
}

pub fn rename(name: Str) {
  id = @open_entry.id
  save(it => it.rename(id, name))
}

pub fn start(name: Str, design: Design) { save(it => it.add(name, design)) }

pub fn open(id: Int) { save(it => it.open(id)) }

pub fn delete(id: Int) { save(it => it.remove(id)) }

// Returns how many of them were new.
pub fn restore(works: [Work]) -> Int {
  // Otherwise a picture that another tab has deleted could be skipped as already here.
  save_waiting()
  save(it => it.restore(works))
}

pub fn save_waiting() {
  if @is_waiting {
    write(_ => {})
  }
}

fn save<R: Owned>(make_change: pure fn(edit Shelf) -> R) -> R {
  outcome = write(make_change)
  if @is_waiting { unsaved.warn_again() }
  print_setup.save_waiting()
  outcome
}

fn write<R: Owned>(make_change: pure fn(edit Shelf) -> R) -> R {
  // Catching up with another tab partway through mustn't cost the steps that lead to this change.
  var ours = @history
  (before, outcome) = @saved.change(it => (copy it, make_change(edit it)))
  if @saved.has_failed and @base is some(base) { merge_with_newest(base, edit ours) }
  if @saved.has_failed { make_room() }
  @base = if @saved.has_failed { @base else before } else { none }
  @history = ours
  follow_open_entry()
  outcome
}

// Once a save has failed, the slot neither takes in another tab's changes nor saves over them.
// The merge waits for this tab's next change. If it came as soon as there was room, the other tab
// could go on to open a different picture in both, and her next stroke would land on that.
fn merge_with_newest(base: Shelf, edit ours: Timeline) {
  newest = read_newest() else base
  stays_open = ours.id == @open_entry.id and not base.entries.has(@open_entry)
  @saved.set(Shelf.merged(base, @saved.value, newest))
  @base = newest
  if stays_open { ours.move_to(@open_entry.id) }
}

// Saved steps give way to pictures. Each try writes the whole shelf, so it drops twice as many.
fn make_room() {
  whole = @saved.value

  // The slot won't save over damaged text until it has room for a copy, which needs no steps.
  if @saved.is_unreadable
      and Storage.get(:unsent, shelf_key) is some(text)
      and json.try_decode<Shelf>(text) is none {
    if Storage.set(:unsent, shelf_key, without_steps(text)) { @saved.set(whole) }
  }

  var count = 1
  while @saved.has_failed and @saved.value.has_steps() {
    @saved.change(it => it.drop_steps(count))
    count *= 2
  }

  // If that didn't help, the steps wait with the change for a save that works.
  if @saved.has_failed { @saved.change(it => it = whole) }
}

// Otherwise Undo, a resize or the end of a stroke would save an old picture over a different one.
fn follow_open_entry() {
  if @history.leads_to(@open_entry) { return }
  (@history, @stroke) = (Timeline.of(@open_entry), none)
}
