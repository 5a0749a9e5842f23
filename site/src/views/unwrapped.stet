// A surface on its way between being a line and being a platter.
import ../drawing/ink { Ink, ink_at }
import ../drawing/wrapping { Form, dots_path, thinned, tracks_path }
import ../rules/layout { Place }
import ../rules/sectors { Sectors }
import ../state/camera { picture_size }
import ../state/drive
import ../state/picking
import ../state/winding
import ./disc { Disc }

pub view FormSwitch() {
  <div class="segmented" role="group" aria-label="Show the surface as">
    for form in Form.all {
      <button class="small" aria-pressed={winding.form == form} on.click={winding.turn_into(form)}>
        {form.label}
      </button>
    }
  </div>
}

pub view Unwrapped() {
  <svg
    id="unwrapped"
    viewBox="{-picture_size / 2.0} {-picture_size / 2.0} {picture_size} {picture_size}"
    role="img"
    aria-label="Surface {camera.surface}, unwrapped"
  >
    <g opacity={((winding.progress - 1.96) * 25.0).clamp(0.0, 1.0)}>
      <Disc layout={drive.layout} scale={1.0}/>
    </g>
    <path class="tracks" d={tracks_path(drive.layout, camera.surface, winding.progress)}/>
    for ink in Ink.all {
      <g class="kind-{ink.name}">
        <Dots
          class="all"
          class.dimmed={picking.is_dimming}
          places={places_of(drive.survey.damaged, ink)}
        />
        <Dots class="selected" places={places_of(picking.sectors, ink)}/>
      </g>
    }
  </svg>
  <p id="caption" role="status">{winding.form.caption}</p>
}

view Dots(places: [Place], ...path) {
  <path d={dots_path(drive.layout, places, winding.progress)} .../>
}

fn places_of(sectors: Sectors, ink: Ink) -> List<Place> {
  wanted = sectors.numbers.filter(sector => {
    defect = drive.survey.defects[drive.survey.owners[sector]]
    defect.surface == camera.surface and ink_at(drive.survey, sector) == ink
  })

  thinned(wanted).map(sector => drive.layout.place_of(sector))
}
