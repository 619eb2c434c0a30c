import widgets/dialog
import widgets/tooltips

import ./state/commands
import ./state/studio
import ./views/library { LibraryButtons }
import ./views/paint { PaintScreen }

view Page() {
  <div class="app" on.keydown={commands.press_key(event)}>
    <header class="masthead">
      <img src="/icon.svg" alt="" width="36" height="36"/>
      <hgroup>
        <h1>"Picture Logic"</h1>
        <p>"Paint a picture. Print a nonogram."</p>
      </hgroup>
      <LibraryButtons/>
    </header>
    if studio.is_unreadable {
      <p class="alert warning" role="alert">
        "The pictures saved in this browser couldn't be read, so this is a fresh start."
      </p>
    }
    <main><PaintScreen/></main>
    <tooltips.Tooltips/>
    <dialog.ConfirmDialog/>
  </div>
}
