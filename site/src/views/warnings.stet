// Warns of pictures that couldn't be read, and of changes that couldn't be saved.
import page

import ../rules/shelf { Loss }
import ../state/backups
import ../state/studio

// These aren't toasts. One about damage could cover the grid for as long as it stayed. The one
// about unsaved changes has to be taken back when a save works, and only a toast with a second
// button allows that.
pub view Warnings() {
  if studio.loss is some(loss) {
    <Warning text={describe(loss)} on.dismiss={studio.dismiss_loss()}/>
  }
  if backups.unreadable > 0 {
    pictures = backups.unreadable.with_noun("picture", "pictures")
    <Warning
      text="{pictures} couldn't be read from the backup."
      on.dismiss={backups.dismiss_warning()}
    />
  }
  if studio.saver.is_warning { <UnsavedWarning/> }
}

// It floats, so that it shows over a dialog and wherever the page is scrolled, and moves no grid.
view UnsavedWarning() {
  <div>
    <div class="floating" popover="manual" on.mount={Window.show_above_modals(element)}>
      <Warning
        text="Your changes couldn't be saved on this device."
        on.dismiss={studio.saver.dismiss_warning()}
      />
    </div>
  </div>
}

fn describe(loss: Loss) -> Text {
  pictures = loss.count.with_noun("picture", "pictures")
  if not loss.is_total {
    "{pictures} couldn't be read. The others saved in this browser are still here."
  } else if loss.count > 0 {
    "{pictures} couldn't be read. This browser has no others, so this is a fresh start."
  } else {
    "The pictures saved in this browser couldn't be read, so this is a fresh start."
  }
}

view Warning(text: Str, on.dismiss) {
  <div class="alert warning">
    <p role="alert">{text}</p>
    <button class="small" on.click={on.dismiss()}>"Dismiss"</button>
  </div>
}
