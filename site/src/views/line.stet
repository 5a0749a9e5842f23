// The errors as the drive's test listed them: in order of sector number, on one long line.
import icons { Icon }
import extra/gestures
import ../drawing/bars {
  bands_of, bars_of, block, column_size, columns_of, fullest, line_height, line_width,
}
import ../drawing/stretch { Stretch }
import ../state/camera
import ../state/drive
import ../state/line_camera

// Further out than this many sectors to a column, margins are too thin to see.
const margins_shown_from = 12

pub view NumberLine() {
  live view = line_camera.stretch

  <section class="number-line panel" aria-labelledby="line-title">
    <header>
      <h2 id="line-title">"Number line"</h2>
      <p id="line-range" class="muted">
        "Sectors {@view.shown().start.with_commas()} to {(@view.shown().end - 1).with_commas()}, "
        "{column_size(@view).with_commas()} to a bar"
      </p>
      <div class="zoom-buttons">
        <button
          class="ghost icon small"
          aria-label="Zoom in on the line"
          disabled={@view.is_shortest()}
          on.click={line_camera.zoom_by(3.0)}
        >
          <Icon name={icons.plus}/>
        </button>
        <button
          class="ghost icon small"
          aria-label="Zoom out of the line"
          disabled={@view.is_whole()}
          on.click={line_camera.zoom_by(1.0 / 3.0)}
        >
          <Icon name={icons.minus}/>
        </button>
        <button
          class="ghost icon small"
          aria-label="Show the whole line"
          disabled={@view.is_whole()}
          on.click={line_camera.show_all()}
        >
          <Icon name={icons.maximize}/>
        </button>
      </div>
    </header>
    <Plot view={@view}/>
    <ol class="ticks" aria-hidden="true">
      for tick in @view.ticks() {
        <li style.left="{percent(@view.share_of(tick))}%" class.last={@view.share_of(tick) > 0.9}>
          {tick.with_commas()}
        </li>
      }
    </ol>
    <Overview view={@view}/>
  </section>
}

fn percent(share: F64) -> F64 { (share * 100.0).round_to(3) }

fn turn_wheel(event: PointerEvent) {
  event.prevent_default()
  is_sideways = event.dx.abs() > event.dy.abs()
  line_camera.follow(gestures.wheel(event, always_zooms: not is_sideways), event.width)
}

fn press_key(event: KeyEvent) {
  motion = gestures.key(event, line_width, line_height) else return
  event.prevent_default()
  line_camera.follow(motion, line_width)
}

view Plot(view: Stretch) {
  live columns = columns_of(drive.survey, drive.survey.errors, view)

  <div class="plot">
    <ol class="bands" aria-hidden="true">
      for band in bands_of(drive.layout, view, camera.surface) {
        <li
          class.shaded={band.is_shaded}
          style.left="{percent(band.left)}%"
          style.width="{percent(band.width)}%"
        >
          <span>{band.title}</span><small>" · {band.detail}"</small>
        </li>
      }
    </ol>
    <svg
      id="line"
      viewBox="0 0 {line_width} {line_height}"
      preserveAspectRatio="none"
      role="img"
      aria-label="The errors in order of sector number"
      tabindex="0"
      on.wheel={turn_wheel(event)}
      on.keydown={press_key(event)}
    >
      if column_size(view) <= margins_shown_from { <path class="margins" d={margins_path(view)}/> }
      for bars in bars_of(@columns, view, fullest(@columns)) {
        <path class="bars kind-{bars.kind.name}" d={bars.path}/>
      }
    </svg>
  </div>
}

fn margins_path(view: Stretch) -> Text {
  runs = drive.survey.spares.runs_meeting(view.shown())
  runs.map(run => block(view, run, line_height - 14.0, line_height)).join("")
}

// A bar for the whole drive, whose thumb is the part that's in view.
view Overview(view: Stretch) {
  // How far right of the thumb's middle the pointer took hold of it, in sectors.
  var grip: F64? = none

  fn sector_under(event: PointerEvent) -> F64 { event.x / event.width * F64(view.total) }

  fn take_hold(event: PointerEvent) {
    offset = sector_under(event) - (view.start + view.span / 2.0)
    @grip = if offset.abs() <= view.span / 2.0 { offset } else { 0.0 }
    drag(event)
  }

  fn drag(event: PointerEvent) {
    if @grip is some(offset) { line_camera.center_on(sector_under(event) - offset) }
  }

  <div
    id="overview"
    aria-hidden="true"
    on.pointerdown={take_hold(event)}
    on.pointermove={drag(event)}
    on.pointerup={@grip = none}
    on.pointercancel={@grip = none}
  >
    <div
      style.left="{percent(view.start / F64(view.total))}%"
      style.width="{percent(view.span / F64(view.total))}%"
    ></div>
  </div>
}
