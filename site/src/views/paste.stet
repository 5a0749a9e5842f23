// The dialog in which to paste a list of errors, or open a file of them.
import uploads
import extra/code_view { CodeField, Mark }
import widgets/dialog
import ../rules/list_reader { Problem, read_list }
import ../rules/report { Report, max_errors }
import ../rules/runs { Run }
import ../rules/sectors { Sectors }
import ../state/commands
import ../state/drive
import ../state/sheets

const pasted_name = "Pasted list"
const problems_shown = 4

// That's forty bytes for each error in the longest list.
const max_file_size = 2_000_000

const example = """
  # One or more to a line, with ranges if you like
  4805
  9605, 14406
  250300-250420
  0x5A1F0
  """

// These outlast the dialog, so that closing it by mistake loses nothing.
var draft = ""
var draft_name: Text = pasted_name

// Text that's pasted on the page itself opens the dialog, so that it's seen before it's loaded.
pub fn take_up(event: TextEvent) {
  if event.in_text_field or event.text.is_blank() or sheets.current is not none { return }
  event.prevent_default()
  (@draft, @draft_name) = (event.text, pasted_name)
  sheets.open(:paste)
}

pub view PasteDialog(on.close) {
  var file_problem = ""
  live reading = read_list(@draft)
  live sectors = @reading.sectors()
  live marks = @reading.problems.map(it => Mark { line: it.line, start: 0, end: it.size })

  // The page can't know whether several files are of one drive, so it reads none of them.
  action open(files: List<File>) {
    queue if running

    if files.size > 1 {
      @file_problem = "That's {files.size} files. Drop one at a time."
    }

    [file] = files else return
    name = Files.name(file)
    if Files.size(file) > max_file_size {
      @file_problem = "{name} is over 2 MB, which is too large."
    } else if await Files.read_text(file) is some(text) {
      (@draft, @draft_name, @file_problem) = (text, name, "")
    } else {
      @file_problem = "{name} isn't a text file."
    }
  }

  fn load() {
    found = @sectors else return
    commands.open_list(Report {
      name: @draft_name,
      reported: found.numbers,
      unread_lines: @reading.unread_lines(),
      fills: @reading.fills,
    })

    // A draft that has unread lines stays, so that they can be corrected.
    if @reading.problems.is_empty() { (@draft, @draft_name) = ("", pasted_name) }
    on.close()
  }

  // The zone goes round the dialog, so that no part of that lets a file fall through.
  <uploads.DropZone class="paste-zone" on.files={open(value)}>
    <dialog.Dialog aria-labelledby="paste-title" class="paste" on.close={on.close()}>
      <form on.submit={load()}>
        <h2 id="paste-title">"Paste errors"</h2>
        <p class="muted">
          "Give the numbers of the bad sectors, or drop a text file here. This layout's sectors go "
          "from 0 to {(drive.layout.sector_count() - 1).with_commas()}."
        </p>
        <CodeField
          aria-label="Sector numbers"
          placeholder={example}
          autofocus
          value={edit @draft}
          marks={@marks}
          on.input={(@draft_name, @file_problem) = (pasted_name, "")}
        />
        <div id="reading" role="status">
          if not @file_problem.is_empty() { <p class="danger">{@file_problem}</p> }
          <Tally sectors={@sectors}/>
          if not @reading.fills.is_empty() {
            <p>"{@reading.fills.size.with_noun("fill")} read."</p>
          }
          if @reading.crowded_lines > 0 {
            <p class="warning">
              "{@reading.crowded_lines.with_noun("line has", "lines have")} more than one number. "
              "Each is taken for a bad sector."
            </p>
          }
          <Problems problems={@reading.problems}/>
        </div>
        <footer>
          <uploads.FileButton multiple={false} on.files={open(value)}>
            "Open a file"
          </uploads.FileButton>
          <button type="button" on.click={on.close()}>"Cancel"</button>
          <button class="primary" disabled={not @reading.can_load()}>
            if @reading.problems.is_empty() { "Load" } else { "Load the rest" }
          </button>
        </footer>
      </form>
    </dialog.Dialog>
  </uploads.DropZone>
}

view Tally(sectors: Sectors?) {
  if sectors is some(found) {
    strays = found.size() - found.within(Run { start: 0, end: drive.layout.sector_count() }).size()
    <p>"{found.size().with_noun("bad sector")} read."</p>
    if strays > 0 {
      <p class="warning">"This layout has no place for {strays.with_commas()} of them."</p>
    }
  } else {
    <p class="danger">
      "That's more than the {max_errors.with_commas()} errors that the page can hold."
    </p>
  }
}

view Problems(problems: [Problem]) {
  for problem in problems[..min(problems.size, problems_shown)] {
    <p class="danger">
      "Line {problem.line}: “{problem.word.first_bytes(40)}” {problem.mistake.advice}."
    </p>
  }
  if problems.size > problems_shown {
    <p class="danger">"{(problems.size - problems_shown).with_noun("more line")} can't be read."</p>
  }
}
