// The one selection that the number line, the platters and the list all share.
import ../drawing/paths { marks_by_surface }
import ../rules/dismissal { dismissal_of }
import ../rules/geometry { middle_of }
import ../rules/layout { Place }
import ../rules/runs { Run }
import ../rules/selection { Pick, defects_met, selection_of }
import ./camera
import ./drive
import ./line_camera
import ./winding

pub var pick = Pick.nothing
var pointed: Int? = none

pub live current = selection_of(drive.survey, @pick)
pub live sectors = @current.sectors(drive.survey)
pub live filled_count = @sectors.numbers.count(sector => drive.survey.filling.filled.has(sector))
pub live marks = marks_by_surface(drive.survey, @sectors)
pub live defects = defects_met(drive.survey, @sectors)

// What Dismiss would leave of the list, or none if no bad sector is selected.
pub live dismissal = dismissal_of(drive.survey, @current)

// What's lit follows both the pick and the survey, whichever of them has changed.
tested claim @current == selection_of(drive.survey, @pick)
  and @sectors == @current.sectors(drive.survey)

// While some sectors are selected, the others are dimmed.
pub live is_dimming = @sectors.size() > 0

// The sector that's under the pointer, in either picture.
pub live hovered = if @pointed is some(sector) and drive.layout.has_sector(sector) {
  some(sector)
} else {
  none
}

pub fn hover(sector: Int?) { @pointed = sector }

pub fn set_pick(pick: Pick) { @pick = pick }

pub fn clear() { @pick = :nothing }

// Both pictures move, if they have to, so that the sector is in sight.
pub fn pick_sector(sector: Int) {
  @pick = :sector(sector)
  place = drive.layout.place_of(sector)
  camera.reveal_place(place)
  if not line_camera.stretch.shown().has(sector) { line_camera.center_on(F64(sector) + 0.5) }
}

pub fn pick_defect(index: Int) { pick_sector(drive.survey.defects[index].middle_error()) }

// Goes on to the next defect, or with -1 back to the one before, and round at the ends.
pub fn step(offset: Int) {
  count = drive.survey.defects.size
  if count == 0 { return }
  index = if @current is :defect(at, _) { at + offset } else { min(offset, 0) }
  pick_defect(index.floor_mod(count))
}

pub fn zoom_to_selection() {
  (layout, numbers) = (drive.layout, @sectors.numbers)
  run = match @current {
    :nothing => return
    :range(run) => run
    :good_sector(sector) => Run { start: sector, end: sector + 1 }
    :defect(_, _) => Run { start: numbers[0], end: numbers[numbers.size - 1] + 1 }
  }

  winding.skip_to_platter()
  line_camera.show_run(run)

  // A range may have errors on several surfaces. The one on show stays if it has any.
  places = (if numbers.is_empty() { [run.start] } else { numbers }).map(it => layout.place_of(it))
  if not places.any(place => place.surface == camera.surface) {
    camera.show_surface(places[0].surface)
  }

  camera.frame(places.filter(place => place.surface == camera.surface))
}

// The buttons and keys zoom in on the very middle, where there's only the hub. This turns them to
// the selection, or else to the surface's longest defect.
task steer_off_the_hub {
  run while camera.is_on_the_hub

  camera.look_at(middle_of(drive.layout, place_of_interest()).point(), camera.scale)
}

fn place_of_interest() -> Place {
  (layout, surface) = (drive.layout, camera.surface)
  if @current.cursor() is some(sector) and layout.place_of(sector).surface == surface {
    return layout.place_of(sector)
  }

  for defect in drive.survey.defects {
    if defect.surface == surface { return layout.place_of(defect.middle_error()) }
  }

  Place { surface, track: layout.track_count() / 2, position: 0 }
}
