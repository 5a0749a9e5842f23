// The number line's picture, and what the pointer and the keys do on it.
import extra/gestures
import ../drawing/bars {
  bands_of, bars_of, box_path, column_size, columns_of, fullest, line_height, line_width,
}
import ../drawing/paths { Marks }
import ../drawing/stretch { Stretch }
import ../rules/runs { Run }
import ../rules/selection { Pick, snap_on_line }
import ../state/camera
import ../state/drive
import ../state/line_camera
import ../state/picking

// Further out than this many sectors to a column, margins are too thin to see.
const margins_shown_from = 12

// How far from a mark the pointer may be, in pixels, and still mean it.
const slack = 6.0

// A drag that selects. `before` is what to go back to if it's interrupted.
data Brush { anchor: Int, before: Pick }

var pointers = gestures.Pointers.new()
var brush: Brush? = none

pub fn percent(share: F64) -> F64 { (share * 100.0).round_to(3) }

fn sector_under(event: PointerEvent) -> Int { line_camera.stretch.sector_at(event.x / event.width) }

fn mark_near(event: PointerEvent) -> Int {
  sectors = (slack / event.width * line_camera.stretch.span).to_int_clamped(0)
  snap_on_line(drive.survey.damaged, sector_under(event), sectors)
}

// One pointer selects. With Shift or a second finger, the gesture moves the line instead.
fn press(event: PointerEvent) {
  if event.button != 0 { return }
  @pointers.press(event)
  drop_brush()
  if @pointers.count() == 1 and not event.shift {
    @brush = Brush { anchor: sector_under(event), before: picking.pick }
  }
}

fn move(event: PointerEvent) {
  picking.hover(if @pointers.count() == 0 { mark_near(event) } else { none })
  motion = @pointers.move(event) else return
  if @brush is some(held) {
    (from, to) = (held.anchor, sector_under(event))
    picking.set_pick(:range(Run { start: min(from, to), end: max(from, to) + 1 }))
  } else if event.shift or motion.pointer_count > 1 {
    line_camera.follow(motion, event.width)
  }
}

fn lift(event: PointerEvent) {
  if @pointers.lift(event) and @brush is not none { picking.pick_sector(mark_near(event)) }
  @brush = none
}

fn drop_brush() {
  if @brush.take() is some(held) { picking.set_pick(held.before) }
}

fn turn_wheel(event: PointerEvent) {
  event.prevent_default()
  is_sideways = event.dx.abs() > event.dy.abs()
  line_camera.follow(gestures.wheel(event, always_zooms: not is_sideways), event.width)
}

fn press_key(event: KeyEvent) {
  if event.key == "Escape" and @brush is not none {
    event.stop_propagation()
    drop_brush()
  } else if gestures.key(event, line_width, line_height) is some(motion) {
    event.prevent_default()
    line_camera.follow(motion, line_width)
  }
}

pub view Plot(view: Stretch) {
  live columns = columns_of(drive.survey, drive.survey.damaged, view)
  live selected = columns_of(drive.survey, picking.sectors, view)

  <div class="plot">
    <Bands view={view}/>
    <svg
      id="line"
      viewBox="0 0 {line_width} {line_height}"
      preserveAspectRatio="none"
      role="img"
      aria-label="The errors in order of sector number"
      tabindex="0"
      on.pointerdown={press(event)}
      on.pointermove={move(event)}
      on.pointerup={lift(event)}
      on.pointercancel={
        @pointers.cancel(event)
        drop_brush()
      }
      on.pointerleave={picking.hover(none)}
      on.wheel={turn_wheel(event)}
      on.keydown={press_key(event)}
    >
      if picking.current is :range(run) {
        <path class="range" d={box_path(view, run, -1.0, line_height + 1.0)}/>
      }
      if column_size(view) <= margins_shown_from { <path class="margins" d={margins_path(view)}/> }
      <g class="all" class.dimmed={picking.is_dimming}>
        <Bars bars={bars_of(@columns, view, fullest(@columns))}/>
      </g>
      <g class="selected"><Bars bars={bars_of(@selected, view, fullest(@columns))}/></g>
      if picking.hovered is some(sector) { <path class="hover" d={needle(view, sector)}/> }
      if picking.current.cursor() is some(sector) {
        <path class="cursor" d={needle(view, sector)}/>
      }
    </svg>
  </div>
}

view Bars(bars: [Marks]) {
  for layer in bars { <path class="bars kind-{layer.ink.name}" d={layer.path}/> }
}

view Bands(view: Stretch) {
  <ol class="bands" aria-hidden="true">
    for band in bands_of(drive.layout, view, camera.surface) {
      <li
        class.shaded={band.is_shaded}
        style.left="{percent(band.left)}%"
        style.width="{percent(band.width)}%"
      >
        <span>{band.title}</span><small>" · {band.detail}"</small>
      </li>
    }
  </ol>
}

fn needle(view: Stretch, sector: Int) -> Text {
  box_path(view, Run { start: sector, end: sector + 1 }, 22.0, line_height + 1.0)
}

fn margins_path(view: Stretch) -> Text {
  runs = drive.survey.spares.runs_meeting(view.shown())
  runs.map(run => box_path(view, run, line_height - 14.0, line_height)).join("")
}
