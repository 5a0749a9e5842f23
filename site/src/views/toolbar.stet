// The bar along the top.
import icons { Icon }
import widgets/menus
import ../rules/exports { defects_csv, defects_file_name, errors_list, spares_list }
import ../rules/list_name { is_edited }
import ../rules/report { Report }
import ../rules/samples { Sample }
import ../rules/survey { Survey }
import ../state/commands
import ../state/drive
import ../state/sheets

pub view Toolbar() {
  <header class="masthead">
    <Icon name={icons.disc_3}/>
    <h1>"Disk Surface Error Viewer"</h1>
    <span id="drive-name" class="muted" class.edited={is_edited(drive.name)}>
      <bdi>{drive.name}</bdi>
    </span>
    <div class="actions">
      <button
        class="ghost icon"
        aria-label="Undo"
        data-tip="Undo"
        disabled={not drive.can_undo}
        on.click={drive.undo()}
      >
        <Icon name={icons.undo_2}/>
      </button>
      <button
        class="ghost icon"
        aria-label="Redo"
        data-tip="Redo"
        disabled={not drive.can_redo}
        on.click={drive.redo()}
      >
        <Icon name={icons.redo_2}/>
      </button>
      <button
        class="ghost icon"
        aria-label="Help"
        data-tip="How it works"
        on.click={sheets.open(:help)}
      >
        <Icon name={icons.circle_question_mark}/>
      </button>
      <ExportMenu/>
      <SampleMenu/>
      <button class="primary" on.click={sheets.open(:paste)}>
        <Icon name={icons.clipboard_paste}/>"Paste errors"
      </button>
    </div>
  </header>
}

view SampleMenu() {
  <menus.Menu>
    view label() { <Icon name={icons.dices}/>"Make up a drive" }
    for sample in Sample.all {
      <menus.MenuItem on.click={commands.open_list(drive.sample_report(sample))}>
        {sample.title}
      </menus.MenuItem>
    }
    <hr/>
    <menus.MenuItem on.click={commands.open_list(Report { name: "Clean drive", reported: [] })}>
      "Clean drive"
    </menus.MenuItem>
  </menus.Menu>
}

table Export | title: Str                   | content_type: Str {
  defects    | "Defects, as CSV"            | "text/csv"
  spares     | "Sectors to swap for spares" | "text/plain"
  errors     | "Bad sectors"                | "text/plain"
}

fn download(export: Export, survey: Survey) {
  (name, text) = match export {
    :defects => (defects_file_name(survey), defects_csv(survey))
    :spares => ("spares.txt", spares_list(survey))
    :errors => ("bad-sectors.txt", errors_list(survey))
  }

  Files.download(Files.from_bytes(name, export.content_type, text.bytes))
}

view ExportMenu() {
  <menus.Menu class="ghost">
    view label() { <Icon name={icons.download}/>"Export" }
    for export in Export.all {
      <menus.MenuItem on.click={download(export, drive.survey)}>{export.title}</menus.MenuItem>
    }
  </menus.Menu>
}
