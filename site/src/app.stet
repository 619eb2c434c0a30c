import widgets/dialog
import widgets/tabs
import widgets/tooltips

import ./rules/shelf
import ./state/attempt
import ./state/commands
import ./state/gestures
import ./state/studio
import ./views/library { LibraryButtons }
import ./views/paint { PaintScreen }
import ./views/print { PrintScreen }
import ./views/sheets { Sheets }
import ./views/try_it { TryScreen }
import ./views/warnings { Warnings }
import ./views/watch { WatchScreen }

// Deleting a picture can't be undone, so no handler does it without a yes.
claim before shelf.Shelf.remove(_, _) { dialog.confirm returned true }

table Screen | label: Str {
  paint      | "Paint"
  watch      | "Watch it solve"
  try_it     | "Try it"
  print      | "Print"
}

var screen = Screen.paint

// The painting keys only work where the picture can be seen to change.
fn press_key(event: KeyEvent) {
  match @screen {
    :paint => if commands.for_key(event) is some(command) { commands.run(command) }
    :try_it => if commands.for_key(event) == :undo { attempt.step_back() }
    :watch | :print => {}
  }
}

view Page() {
  <div
    class="app"
    on.keydown={press_key(event)}
    on.pointerdown={gestures.note_press(event)}
    on.pointerup={gestures.note_click(event)}
    on.pointercancel={gestures.note_cancel()}
  >
    <Masthead/>
    <Warnings/>
    <main>
      <tabs.Panel id="screens">
        match @screen {
          :paint => <PaintScreen on.print={@screen = :print} on.try_it={@screen = :try_it}/>
          :watch => <WatchScreen key={studio.current.design} puzzle={studio.current}/>
          :try_it => <TryScreen/>
          :print => <PrintScreen/>
        }
      </tabs.Panel>
    </main>
    // It's always here, so that the browser's own Print works on every screen.
    <div class="printout"><Sheets/></div>
    <tooltips.Tooltips/>
    <dialog.ConfirmDialog/>
  </div>
}

view Masthead() {
  <header class="masthead">
    <img src="/icon.svg" alt="" width="36" height="36"/>
    <hgroup>
      <h1>"Picture Logic"</h1>
      <p class="wide-only">"Paint a picture. Print a nonogram."</p>
    </hgroup>
    <tabs.Tabs
      id="screens"
      aria-label="Screens"
      items={Screen.all}
      selected={@screen}
      on.select={@screen = value}
    >
      view label(item) { {item.label} }
    </tabs.Tabs>
    <LibraryButtons on.choose={@screen = :paint}/>
  </header>
}
