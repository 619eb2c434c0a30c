// Keeps the shelf in the browser's storage, which other tabs share, and which may be damaged or
// full.
import json
import storage

import ../rules/design { Design }
import ../rules/rescue { rescued, without_steps }
import ../rules/samples
import ../rules/shelf { Shelf }

const shelf_key = "shelf"

// The open picture has had to take a new id, since another tab has used its own.
pub data NewId { from: Int, to: Int }

// `on.change` comes after each change to the shelf, in this tab or another.
pub helper shelf_slot(on.new_id: NewId, on.change) {
  // The slot falls back on this if there's no saved text, or if any of it is damaged. It keeps a
  // copy of damaged text before it saves over it.
  var fallback = read_fallback()

  live slot = storage.slot(
    shelf_key,
    @fallback,
    area: :unsent,
    shows_notice: false,
    on.outside_change: catch_up(),
  )

  pub live value = @slot.value
  pub live is_waiting = @slot.has_failed

  // While changes wait for room, this is what was saved when this tab last looked.
  var base: Shelf? = none

  // A change may catch up with another tab partway through. Only the shelf that it ends with is
  // announced, or Undo would lose the steps that lead to that.
  var is_changing = false

  fn catch_up() {
    if @slot.found is none { @fallback = read_fallback() }
    if not @is_changing { on.change() }
  }

  pub fn read_again() { @slot.read_again() }

  // If the change can't be saved, this tab still shows it, and it waits for room.
  pub fn change<R: Owned>(make_change: pure fn(edit Shelf) -> R) -> R {
    @is_changing = true
    (before, outcome) = @slot.change(it => (copy it, make_change(edit it)))
    is_saved = not @slot.has_failed or try_merging() or try_making_room()
    @base = if is_saved { none } else { @base else before }
    @is_changing = false
    on.change()
    outcome
  }

  pub fn retry() {
    if @is_waiting {
      change(_ => {})
    }
  }

  // Once a save has failed, the slot neither takes in another tab's changes nor saves over them. So
  // this saves what was waiting together with those, and returns whether that worked.
  fn try_merging() -> Bool {
    earlier = @base else return false
    (ours, newest) = (@slot.value, read_newest() else earlier)
    @slot.set(Shelf.merged(earlier, ours, newest))
    @base = newest
    (was_open, now_open) = (ours.entries[0], @slot.value.entries[0])
    if not earlier.entries.has(was_open) and now_open.id != was_open.id {
      on.new_id(NewId { from: was_open.id, to: now_open.id })
    }

    not @slot.has_failed
  }

  // Saved history gives way to pictures. Returns whether that made enough room.
  fn try_making_room() -> Bool {
    whole = @slot.value

    // The slot won't save over damaged text until it has room for a copy, which needs no steps.
    if @slot.is_unreadable and cut_steps_from_damaged_text() { @slot.set(whole) }

    // Each try writes the whole shelf, so it drops twice as many as the last.
    var count = 1
    while @slot.has_failed and @slot.value.has_history() {
      @slot.change(it => it.drop_history(count))
      count *= 2
    }

    // If that didn't help, the history waits with the change for a save that works.
    if @slot.has_failed { @slot.change(it => it = whole) }
    not @slot.has_failed
  }
}

fn first_shelf() -> Shelf { Shelf("Time for tea", Design(samples.teacup)) }

fn read_fallback() -> Shelf {
  rescued(Storage.get(:unsent, shelf_key) else return first_shelf(), first_shelf())
}

// It's none if the saved text is damaged.
fn read_newest() -> Shelf? {
  json.try_decode<Shelf>(Storage.get(:unsent, shelf_key) else return first_shelf())
}

// Returns false if the saved text isn't damaged, or couldn't be written.
fn cut_steps_from_damaged_text() -> Bool {
  text = Storage.get(:unsent, shelf_key) else return false
  json.try_decode<Shelf>(text) is none and Storage.set(:unsent, shelf_key, without_steps(text))
}
