// What's drawn over a platter's errors: the long defects' numbers, rings round chosen sectors,
// and the fill that's being made.
import ../drawing/close_up { beyond_start, fill_path, spine_path }
import ../rules/geometry { middle_of }
import ../state/camera
import ../state/drive
import ../state/filler
import ../state/picking
import ../state/tools
import ./disc { Upright }

// More numbers than this would hide the defects.
const most_badges = 12

// The defects come longest first, so these are the longest on the surface.
live badged = List.filled_by(drive.survey.defects.size, index => Int(index)).filter(index => {
  defect = drive.survey.defects[index]
  defect.surface == camera.surface and defect.shape.kind != :spot
})

pub view Callouts() {
  if picking.current is :defect(index, _)
      and drive.survey.defects[index].surface == camera.surface {
    <path class="spine" d={spine_path(drive.survey.defects[index].shape.spine)}/>
  }

  // A number stands in line with its scratch, and so may hide the next piece of a faint one.
  if tools.in_hand == :filler { <DraftFill/> } else { <Badges/> }
  <Ring class="hover" sector={picking.hovered}/>
  <Ring class="cursor" sector={picking.current.cursor()}/>
}

view Badges() {
  for index in @badged[..min(@badged.size, most_badges)] {
    shape = drive.survey.defects[index].shape
    <Upright at={beyond_start(shape.spine, 2.6 / camera.scale)} scale={camera.scale}>
      <g
        class="tag kind-{shape.kind.name}"
        class.faint={picking.is_dimming and not picking.defects.has(index)}
        on.pointerdown={
          event.stop_propagation()
          picking.pick_defect(index)
        }
      >
        <circle r="8.5"/>
        <text>"{index + 1}"</text>
      </g>
    </Upright>
  }
}

view DraftFill() {
  if filler.fill is some(fill) and [fill.low, fill.high].all(end => is_error_on_show(end)) {
    <path class="fill-path" d={fill_path(drive.layout, fill)}/>
  }
  for i, end in [filler.from, filler.to] key i {
    if end is some(sector) and is_error_on_show(sector) { <Ring class="fill-end" sector={sector}/> }
  }
}

fn is_error_on_show(sector: Int) -> Bool {
  drive.survey.errors.has(sector) and drive.layout.place_of(sector).surface == camera.surface
}

// Rings a sector, if it's on the surface that's on show.
view Ring(sector: Int?, ...circle) {
  place = drive.layout.place_of(sector else return)
  if place.surface == camera.surface {
    <Upright at={middle_of(drive.layout, place).point()} scale={camera.scale}>
      <circle r="7" .../>
    </Upright>
  }
}
