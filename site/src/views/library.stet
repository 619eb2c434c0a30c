// The dialog that lists someone's own pictures, and the samples to start from.
import icons { Icon }
import uploads { FileButton }
import widgets/dialog { Dialog }

import ../rules/design { Design }
import ../rules/puzzle { Puzzle }
import ../rules/samples
import ../rules/shelf { Entry, blank_design }
import ../state/backups { Tally }
import ../state/studio
import ./board { Thumbnail }
import ./verdict { Grade }

pub view LibraryButtons(on.choose) {
  var is_open = false

  <div class="row">
    <button on.click={@is_open = true}><Icon name={icons.layout_grid}/>"Pictures"</button>
    <button
      on.click={
        studio.start("", blank_design)
        on.choose()
      }
    >
      <Icon name={icons.plus}/>"New"
    </button>
  </div>
  if @is_open {
    <Library
      on.choose={
        @is_open = false
        on.choose()
      }
      on.close={@is_open = false}
    />
  }
}

view Library(on.choose, on.close) {
  <Dialog class="library" aria-label="Your pictures" on.close={on.close()}>
    <div class="row">
      <h2>"Your pictures"</h2>
      <button class="icon ghost end" aria-label="Close" on.click={on.close()}>
        <Icon name={icons.x}/>
      </button>
    </div>
    <BackupButtons/>
    <ul class="tiles own" tabindex="-1">
      for entry in studio.entries {
        <li class.current={entry.id == studio.open_entry.id}>
          <Tile
            name={entry.title()}
            design={entry.design}
            aria-label="Open {entry.title()}"
            on.click={
              studio.open(entry.id)
              on.choose()
            }
          />
          <button
            class="icon ghost small delete"
            aria-label="Delete {entry.title()}"
            on.click={await ask_to_delete(entry)}
          >
            <Icon name={icons.trash_2}/>
          </button>
        </li>
      }
    </ul>
    <h2>"Start from a sample"</h2>
    <ul class="tiles samples">
      for (name, picture) in samples.all key name {
        <li>
          <Tile
            name={name}
            design={Design(picture)}
            aria-label="Start from {name}"
            on.click={
              studio.start(name, Design(picture))
              on.choose()
            }
          />
        </li>
      }
    </ul>
    <small class="muted">
      "Pictures are saved as you paint, in this browser only. Save a backup to keep a copy."
    </small>
  </Dialog>
}

view BackupButtons() {
  var report = ""

  action open(file: File) {
    queue if running

    @report = ""
    @report = describe(await backups.open(file))
  }

  <div class="row backup">
    <button on.click={backups.save()}><Icon name={icons.download}/>"Save a backup"</button>
    <FileButton multiple={false} on.files={for file in value { open(file) }}>
      <Icon name={icons.folder_open}/>"Open a backup"
    </FileButton>
    <p role="status">{@report}</p>
  </div>
}

fn describe(outcome: Tally?) -> Text {
  tally = outcome else return "That file isn't a Picture Logic backup. Nothing has changed."
  "{tally.added} added, {tally.skipped} skipped as already here, {tally.unreadable} couldn't be read."
}

fn ask_to_delete(entry: Entry) {
  is_sure = await dialog.confirm(
    "Delete “{entry.title()}”?",
    detail: "This can't be undone.",
    accept: "Delete",
    is_destructive: true,
  )
  if is_sure { studio.delete(entry.id) }
}

view Tile(name: Str, design: Design, ...button) {
  <button class="plain tile" ...>
    <Thumbnail picture={design.picture} class="thumbnail" aria-hidden="true"/>
    <strong class="name">"{name} "</strong>
    <small class="muted">"{design.picture.width} × {design.picture.height} "</small>
    <small>
      match Puzzle(design).verdict() {
        :unpainted => "Blank"
        :stuck(undecided) => <span class="warning">"{undecided} undecided"</span>
        :ready(difficulty) => <Grade difficulty={difficulty}/>
      }
    </small>
  </button>
}
