// The middle of the page: a thumbnail for each surface, and the one that's chosen.
import icons { Icon }
import widgets/tabs
import ../drawing/close_up { shows_sectors }
import ../drawing/paths { Marks }
import ../drawing/words { defect_name, place_text }
import ../state/camera
import ../state/drive
import ../state/picking
import ../state/tools
import ../state/winding
import ./fill_tool { FillButton, FillTool }
import ./platter { Platter }
import ./unwrapped { FormSwitch, Unwrapped }

pub view Stage() {
  live surfaces = List.filled_by(drive.layout.surfaces, surface => Int(surface))

  <section id="stage" class="stage panel" aria-label="Platters">
    <tabs.Tabs
      id="surfaces"
      class="surfaces"
      aria-label="Surfaces"
      items={@surfaces}
      selected={camera.surface}
      on.select={camera.show_surface(value)}
      is_vertical
    >
      view label(surface) { <Thumbnail surface={surface}/> }
    </tabs.Tabs>
    <div class="deck">
      <tabs.Panel id="surfaces" class="turntable">
        if winding.is_platter { <Platter/><Readout/> } else { <Unwrapped/> } <FormSwitch/>
        if winding.is_platter { <div class="tools"><ScribeButton/><FillButton/></div> }
      </tabs.Panel>
      if winding.is_platter and tools.in_hand == :filler { <FillTool/> }
    </div>
  </section>
}

view ScribeButton() {
  <button
    class="small scribe"
    aria-pressed={tools.in_hand == :scribe}
    data-tip="Drag on the platter to add errors"
    on.click={tools.toggle(:scribe)}
  >
    <Icon name={icons.pencil_line}/>"Scratch it"
  </button>
}

// Says which sector the pointer is on, in either picture, or else explains a close view.
view Readout() {
  if picking.hovered is some(sector) {
    <p id="readout">
      <b>
        "Sector {sector.with_commas()}"
        if drive.survey.owners.get(sector) is some(index) {
          " · {defect_name(drive.survey.defects[index].shape, index)}"
        }
        if drive.survey.filling.filled.has(sector) { " · filled" }
      </b>
      " {place_text(drive.layout, sector)}"
    </p>
  } else if shows_sectors(drive.layout, camera.scale) {
    <p id="readout">
      "Each cell is a sector. " <span class="swatch">"Violet"</span>" is a safety margin."
      if drive.survey.filling.filled.size > 0 {
        " " <span class="swatch kind-filled">"Green"</span>" is filled."
      }
    </p>
  }
}

view Thumbnail(surface: Int) {
  <svg class="thumbnail" viewBox="-49 -49 98 98" aria-hidden="true">
    <circle r="32"/>
    <g class="all" class.dimmed={picking.is_dimming}>
      <Layers marks={drive.marks.get(surface) else []}/>
    </g>
    <g class="selected"><Layers marks={picking.marks.get(surface) else []}/></g>
  </svg>
  <span>"Surface {surface}"</span>
}

view Layers(marks: [Marks]) {
  for layer in marks { <path class="kind-{layer.ink.name}" d={layer.path}/> }
}
