// One surface, with its errors where they really lie.
import ../drawing/close_up { grid_path, shows_sectors }
import ../drawing/paths { Marks, line_path, runs_path }
import ../rules/geometry { Point, track_pitch }
import ../rules/selection { snap_on_platter }
import ../state/camera { picture_size }
import ../state/drive
import ../state/filler
import ../state/picking
import ../state/scribe
import ../state/tools
import ./callouts { Callouts }
import ./disc { Disc }

// How far from an error the pointer may be, in pixels, and still mean it.
const mouse_slack = 9.0
const finger_slack = 18.0

// How far a click may slip.
const click_slack = 6.0

live pitch = track_pitch(drive.layout)

fn point_of(event: PointerEvent) -> Point {
  Point {
    x: (event.x / event.width - 0.5) * picture_size,
    y: (event.y / event.height - 0.5) * picture_size,
  }
}

fn sector_under(event: PointerEvent) -> Int? {
  slack = (if event.touch { finger_slack } else { mouse_slack }) * picture_size / event.width
  marks = if tools.in_hand == :filler { drive.survey.errors } else { drive.survey.damaged }
  snap_on_platter(drive.layout, marks, camera.surface, point_of(event), slack)
}

// A press that will be a click unless it moves, or another finger joins it. The lens takes the
// pointer for itself, so the picture hears only the start of a gesture.
data Press { on_screen: Point, sector: Int? }

var press: Press? = none

fn on_screen(event: PointerEvent) -> Point { Point { x: event.client_x, y: event.client_y } }

fn begin_press(event: PointerEvent) {
  is_first = @press is none and event.button == 0
  @press = if is_first {
    Press { on_screen: on_screen(event), sector: sector_under(event) }
  } else {
    none
  }
}

fn follow_press(event: PointerEvent) {
  if @press is some(held) and held.on_screen.distance_to(on_screen(event)) > click_slack {
    @press = none
  }
}

fn end_press() {
  held = @press.take() else return
  match (held.sector, tools.in_hand) {
    (some(sector), some(:filler)) => filler.click(sector)
    (some(sector), _) => picking.pick_sector(sector)
    (none, some(:filler)) => {}
    (none, _) => picking.clear()
  }
}

pub view Platter() {
  live margins = runs_path(drive.layout, camera.surface, drive.survey.spares.runs)

  // The stage may be much wider than the frame, so the grid goes on well past that.
  live grid =
    grid_path(drive.layout, camera.center.polar(), 1.2 * picture_size / camera.scale, camera.scale)

  <camera.Lens
    class="platter"
    on.pointermove={follow_press(event)}
    on.pointerup={end_press()}
    on.pointercancel={@press = none}
  >
    <svg
      id="platter"
      viewBox="{-picture_size / 2.0} {-picture_size / 2.0} {picture_size} {picture_size}"
      role="img"
      aria-label="The errors on surface {camera.surface}"
      class.close={shows_sectors(drive.layout, camera.scale)}
      style.--hair="{0.2 / camera.scale}px"
      on.pointerdown={begin_press(event)}
      on.pointermove={picking.hover(sector_under(event))}
      on.pointerleave={picking.hover(none)}
    >
      <Disc layout={drive.layout} scale={camera.scale}/>
      if picking.current is :range(run) {
        <path
          class="range"
          d={runs_path(drive.layout, camera.surface, [run])}
          stroke-width={@pitch}
        />
      }
      <path class="margins" d={@margins} stroke-width={@pitch}/>
      <g class="all" class.dimmed={picking.is_dimming}>
        <Errors marks={drive.marks[camera.surface]}/>
      </g>
      <g class="selected"><Errors marks={picking.marks[camera.surface]}/></g>
      <path class="grid" d={@grid}/>
      <Callouts/>
      if tools.in_hand == :scribe { <ScratchPad/> }
    </svg>
  </camera.Lens>
}

view Errors(marks: [Marks]) {
  for layer in marks {
    <g class="marks kind-{layer.ink.name}">
      <path class="beads" d={layer.path}/>
      <path
        class="cells"
        d={layer.path}
        stroke-width={if layer.ink == :filled { @pitch / 2.0 } else { @pitch }}
      />
    </g>
  }
}

// Covers the picture, and keeps its presses from the lens, which would take them for a drag.
view ScratchPad() {
  if scribe.stroke is some(stroke) { <path class="stroke" d={line_path(stroke.points)}/> }
  <rect
    class="pad"
    x={-picture_size / 2.0}
    y={-picture_size / 2.0}
    width={picture_size}
    height={picture_size}
    on.pointerdown={
      event.stop_propagation()
      if event.button == 0 { scribe.begin(event.id, point_of(event)) }
    }
    on.pointermove={scribe.extend(event.id, point_of(event))}
    on.pointerup={scribe.finish()}
    on.pointercancel={scribe.cancel()}
    on.dblclick={event.stop_propagation()}
  />
}
