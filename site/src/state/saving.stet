// Every change to what's saved comes through here. If storage is full, the change waits in its tab
// and is warned of. Whatever is waiting is tried again at that tab's next change, of either kind.
//
// It isn't tried as soon as there's room, since another tab could then go on to open a different
// picture in both, and her next stroke would land on that.
import ../rules/shelf { Shelf }
import ./print_setup { Setup }
import ./shelf_slot { shelf_slot }

pub helper saver(shelf: shelf_slot) {
  // A slot's own notice never comes back once it's been dismissed, and this warning has to.
  var is_dismissed = false

  pub live is_warning = (shelf.is_waiting or print_setup.is_waiting) and not @is_dismissed

  pub fn dismiss_warning() { @is_dismissed = true }

  pub fn change_shelf<R: Owned>(make_change: pure fn(edit Shelf) -> R) -> R {
    outcome = shelf.change(make_change)
    if shelf.is_waiting { @is_dismissed = false }
    print_setup.retry()
    outcome
  }

  pub fn change_setup(setup: Setup) {
    print_setup.change(setup)
    if print_setup.is_waiting { @is_dismissed = false }
    shelf.retry()
  }
}
