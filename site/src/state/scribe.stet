// A tool for scratching the platter by hand, to see what that does to the list.
import widgets/toasts
import ../rules/damage { sectors_along }
import ../rules/geometry { Point }
import ../rules/report { max_errors }
import ../rules/sectors { Sectors }
import ./camera
import ./drive
import ./picking

// Nothing is spoiled until the pointer that began the stroke is lifted.
pub data Stroke { pointer: Int, surface: Int, points: List<Point> }

pub var stroke: Stroke? = none

// A second finger means that the person wanted to pinch, so it drops the stroke.
pub fn begin(pointer: Int, point: Point) {
  @stroke = if @stroke is none {
    Stroke { pointer, surface: camera.surface, points: [point] }
  } else {
    none
  }
}

pub fn extend(pointer: Int, point: Point) {
  if edit @stroke is some(held) and held.pointer == pointer { held.points.push(point) }
}

pub fn cancel() { @stroke = none }

pub fn finish() {
  held = @stroke.take() else return
  if held.surface != camera.surface { return }
  spoiled = sectors_along(drive.layout, held.surface, held.points)
  last = spoiled.last() else return
  after = Sectors.of(drive.reported.numbers + spoiled)
  if after.size() > max_errors {
    toasts.show("That would make more than {max_errors.with_commas()} errors.", kind: :warning)
    return
  }

  drive.scratch(after)
  picking.pick_sector(last)
}
