// The drive that's on the bench, and what's been worked out about it. Both its errors and its
// settings are kept in the browser.
import json { Json }
import storage
import extra/undo
import ../drawing/paths { marks_by_surface }
import ../rules/error_list { LineCount, max_errors }
import ../rules/fill { Fill, max_fills }
import ../rules/layout { Layout }
import ../rules/samples { Sample, make_up }
import ../rules/sectors { Sectors }
import ../rules/survey { Gap, MarginWidth, Pool, Settings, survey_of }

// Each sample but the lucky dip is the same every time.
const sample_seed = 7

// Saved text that breaks these limits is ignored.
data Report { name: Text, errors: List<Int>, unread_lines: LineCount = 0, fills: List<Fill> = [] }
  where errors.size <= max_errors,
    errors.all(error => 0 <= error < Int.max_value()),
    fills.size <= max_fills,
    Set.of(fills).size == fills.size,
    fills.all(fill => errors.has(fill.low) and errors.has(fill.high))

Report is Json

fn first_report() -> Report {
  Report { name: Sample.handling.title, errors: make_up(:handling, Layout {}, sample_seed).numbers }
}

// Undo would erase what another tab has loaded, so the history ends there.
live saved_report = storage.slot("report", first_report(), on.outside_change: @history.clear())
live saved_settings = storage.slot("settings", Settings {})
var history = undo.History<Report>.new()

pub live name = @saved_report.value.name
pub live reported = Sectors.of(@saved_report.value.errors)
pub live unread_lines = @saved_report.value.unread_lines
pub live fills = @saved_report.value.fills
pub live settings = @saved_settings.value
pub live layout = @settings.layout
pub live survey = survey_of(@settings, @reported, @unread_lines, @fills)
pub live can_undo = @history.can_undo()
pub live can_redo = @history.can_redo()

// These are kept for each surface, since a thumbnail and the platter both draw them.
pub live marks = marks_by_surface(@survey, @survey.damaged)

// The survey is never left over from another list or other settings.
tested claim @survey.reported == @reported
  and @survey.unread_lines == @saved_report.value.unread_lines
  and @survey.fills == @saved_report.value.fills
  and @survey.settings == @saved_settings.value

pub fn load(name: Str, errors: Sectors, unread_lines: LineCount, fills: [Fill]) {
  report = Report { name, errors: errors.numbers, unread_lines, fills }
  if report == @saved_report.value { return }
  @history.record(@saved_report.value)
  @saved_report.set(report)
}

pub fn load_sample(sample: Sample) {
  seed = if sample == :surprise { Random.below(1 << 30) } else { sample_seed }
  load(sample.title, make_up(sample, @layout, seed), unread_lines: 0, fills: [])
}

pub fn add_fill(fill: Fill) { load(@name, @reported, @unread_lines, @fills + [fill]) }

pub fn remove_fill(fill: Fill) {
  load(@name, @reported, @unread_lines, @fills.filter(other => other != fill))
}

pub fn undo_load() {
  var report = copy @saved_report.value
  if @history.undo(edit report) { @saved_report.set(report) }
}

pub fn redo_load() {
  var report = copy @saved_report.value
  if @history.redo(edit report) { @saved_report.set(report) }
}

pub fn set_gap(gap: Gap) { @saved_settings.change(it => it.gap = gap) }

pub fn set_margin_tracks(width: MarginWidth) {
  @saved_settings.change(it => it.margin_tracks = width)
}

pub fn set_margin_sectors(width: MarginWidth) {
  @saved_settings.change(it => it.margin_sectors = width)
}

pub fn set_layout(layout: Layout, spare_pool: Pool) {
  @saved_settings.change(it => it = Settings { ..it, layout, spare_pool })
}
