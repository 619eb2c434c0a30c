import widgets/tooltips

import ./state/commands
import ./views/paint { PaintScreen }

view Page() {
  <div class="app" on.keydown={commands.press_key(event)}>
    <header class="masthead">
      <img src="/icon.svg" alt="" width="36" height="36"/>
      <hgroup>
        <h1>"Picture Logic"</h1>
        <p>"Paint a picture. Print a nonogram."</p>
      </hgroup>
    </header>
    <main><PaintScreen/></main>
    <tooltips.Tooltips/>
  </div>
}
