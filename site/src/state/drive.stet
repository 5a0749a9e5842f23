// The drive that's on the bench, and what's been worked out about it. Both its list and its
// settings are kept in the browser.
import storage
import extra/undo as undoing
import ../drawing/paths { marks_by_surface }
import ../rules/dismissal { Dismissal }
import ../rules/fill { Fill }
import ../rules/layout { Layout }
import ../rules/list_name { edited_name, scratched_name }
import ../rules/report { Report }
import ../rules/samples { Sample, make_up }
import ../rules/sectors { Sectors }
import ../rules/survey { Gap, MarginWidth, Pool, Settings, survey_of }

// Each sample but the lucky dip is the same every time.
const sample_seed = 7

fn made_up(sample: Sample, layout: Layout, seed: Int) -> Report {
  Report { name: sample.title, reported: make_up(sample, layout, seed).numbers }
}

// Undo would erase what another tab has loaded, so the history ends there.
live saved_report = storage.slot(
  "report",
  made_up(:handling, Layout {}, sample_seed),
  on.outside_change: @history.clear(),
)

live saved_settings = storage.slot("settings", Settings {})
var history = undoing.History<Report>.new()

pub live name = @saved_report.value.name
pub live reported = Sectors.of(@saved_report.value.reported)
pub live unread_lines = @saved_report.value.unread_lines
pub live fills = @saved_report.value.fills
pub live settings = @saved_settings.value
pub live layout = @settings.layout
pub live survey = survey_of(@settings, @reported, @unread_lines, @fills)
pub live can_undo = @history.can_undo()
pub live can_redo = @history.can_redo()

// These are kept for each surface, since a thumbnail and the platter both draw them.
pub live marks = marks_by_surface(@survey, @survey.damaged)

// The survey is never left over from another list or other settings.
tested claim @survey.reported == @reported
  and @survey.unread_lines == @saved_report.value.unread_lines
  and @survey.fills == @saved_report.value.fills
  and @survey.settings == @saved_settings.value

// Every change to the list comes through here, and is one step of Undo.
pub fn set_report(report: Report) {
  if report == @saved_report.value { return }
  @history.record(@saved_report.value)
  @saved_report.set(report)
}

pub fn sample_report(sample: Sample) -> Report {
  made_up(sample, @layout, if sample == :surprise { Random.below(1 << 30) } else { sample_seed })
}

pub fn add_fill(fill: Fill) {
  set_report(Report { ..@saved_report.value, fills: @fills + [fill] })
}

pub fn remove_fill(fill: Fill) {
  set_report(Report { ..@saved_report.value, fills: @fills.filter(other => other != fill) })
}

// `after` has the list's own sectors and those that a stroke has spoiled.
pub fn scratch(after: Sectors) {
  if after == @reported { return }
  set_report(Report { ..@saved_report.value, name: scratched_name(@name), reported: after.numbers })
}

pub fn dismiss(left: Dismissal) {
  set_report(Report {
    ..@saved_report.value,
    name: edited_name(@name),
    reported: left.reported.numbers,
    fills: left.fills,
  })
}

pub fn undo() {
  var report = copy @saved_report.value
  if @history.undo(edit report) { @saved_report.set(report) }
}

pub fn redo() {
  var report = copy @saved_report.value
  if @history.redo(edit report) { @saved_report.set(report) }
}

pub fn set_gap(gap: Gap) { @saved_settings.change(it => it.gap = gap) }

pub fn set_margin_tracks(width: MarginWidth) {
  @saved_settings.change(it => it.margin_tracks = width)
}

pub fn set_margin_sectors(width: MarginWidth) {
  @saved_settings.change(it => it.margin_sectors = width)
}

pub fn set_layout(layout: Layout, spare_pool: Pool) {
  @saved_settings.change(it => it = Settings { ..it, layout, spare_pool })
}
