// The bar along the top.
import icons { Icon }
import widgets/menus
import ../rules/exports { defects_csv, errors_list, spares_list }
import ../rules/samples { Sample }
import ../rules/sectors { Sectors }
import ../state/commands
import ../state/drive
import ../state/sheets

pub view Toolbar() {
  <header class="masthead">
    <Icon name={icons.disc_3}/>
    <h1>"Disk Surface Error Viewer"</h1>
    <span id="drive-name" class="muted">{drive.name}</span>
    <div class="actions">
      <button
        class="ghost icon"
        aria-label="Undo"
        data-tip="Undo"
        disabled={not drive.can_undo}
        on.click={drive.undo_load()}
      >
        <Icon name={icons.undo_2}/>
      </button>
      <button
        class="ghost icon"
        aria-label="Redo"
        data-tip="Redo"
        disabled={not drive.can_redo}
        on.click={drive.redo_load()}
      >
        <Icon name={icons.redo_2}/>
      </button>
      <button
        class="ghost icon"
        aria-label="Help"
        data-tip="How it works"
        on.click={sheets.open(:help)}
      >
        <Icon name={icons.circle_question_mark}/>
      </button>
      <ExportMenu/>
      <SampleMenu/>
      <button class="primary" on.click={sheets.open(:paste)}>
        <Icon name={icons.clipboard_paste}/>"Paste errors"
      </button>
    </div>
  </header>
}

view SampleMenu() {
  <menus.Menu>
    view label() { <Icon name={icons.dices}/>"Make up a drive" }
    for sample in Sample.all {
      <menus.MenuItem on.click={commands.open_sample(sample)}>{sample.title}</menus.MenuItem>
    }
    <hr/>
    <menus.MenuItem on.click={commands.open_list("Clean drive", Sectors.of([]))}>
      "Clean drive"
    </menus.MenuItem>
  </menus.Menu>
}

fn download(name: Str, content_type: Str, text: Str) {
  Files.download(Files.from_bytes(name, content_type, text.bytes))
}

view ExportMenu() {
  <menus.Menu class="ghost">
    view label() { <Icon name={icons.download}/>"Export" }
    <menus.MenuItem on.click={download("defects.csv", "text/csv", defects_csv(drive.survey))}>
      "Defects, as CSV"
    </menus.MenuItem>
    <menus.MenuItem on.click={download("spares.txt", "text/plain", spares_list(drive.survey))}>
      "Sectors to swap for spares"
    </menus.MenuItem>
    <menus.MenuItem on.click={download("bad-sectors.txt", "text/plain", errors_list(drive.survey))}>
      "Bad sectors"
    </menus.MenuItem>
  </menus.Menu>
}
