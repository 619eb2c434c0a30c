// "Choose givens". A large choice takes some seconds, so it runs in a worker.
import worker

import ../rules/choice { Aim, choose, meets }
import ../rules/design { Design }
import ./studio

pub type Status = idle | working | added(Int) | already_met | canceled | interrupted

// Two pictures can have the same cells and givens, so it takes the id too to tell them apart.
data Subject { id: Int, design: Design }

pub var aim = Aim.any_grade
pub var status = Status.idle

live open = Subject { id: studio.open_entry.id, design: studio.open_entry.design }

// What the status is about.
var subject = @open

pub live can_start = studio.current.verdict() != :unpainted

// Where there's no worker, this lets the page say that it's working before it's held up.
const pause = 100ms

pub fn set_aim(chosen: Aim) { (@aim, @status) = (chosen, :idle) }

pub fn start() {
  studio.end_stroke()
  if not @can_start or @status == :working { return }
  @subject = @open
  @status = if meets(@open.design, @aim) { :already_met } else { :working }
}

pub fn cancel() { @status = :canceled }

task work {
  run while @status == :working

  (before, wanted) = (@subject, @aim)
  await sleep(pause)
  chosen = await worker.run(() => choose(before.design, wanted)) else choose(before.design, wanted)

  // Another tab's change may not have been heard of yet, and a stroke isn't saved until it ends.
  studio.read_again()
  if @open != before or studio.current.design != before.design {
    @status = :interrupted
    return
  }

  studio.change(_ => chosen)
  @subject.design = chosen
  @status = :added(chosen.count_givens() - before.design.count_givens())
}

// A change stops the work, and leaves the last report out of date. She may be painting when it
// stops, so that report outlasts further strokes.
task follow_picture {
  restart on @open

  if @open == @subject { return }
  is_stopped = @status == :working or (@status == :interrupted and @open.id == @subject.id)
  @subject = @open
  @status = if is_stopped { :interrupted } else { :idle }
}
