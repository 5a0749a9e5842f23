// The errors as the drive's test listed them: in order of sector number, on one long line.
import icons { Icon }
import ../drawing/bars { column_size }
import ../drawing/stretch { Stretch }
import ../state/line_camera
import ./locator { Locator }
import ./plot { Plot, percent }

pub view NumberLine() {
  live view = line_camera.stretch

  <section class="number-line panel" aria-labelledby="line-title">
    <header>
      <h2 id="line-title">"Number line"</h2>
      <p id="line-range" class="muted">
        "Sectors {@view.shown().start.with_commas()} to {(@view.shown().end - 1).with_commas()}, "
        "{column_size(@view).with_commas()} to a bar"
      </p>
      <Locator/>
      <div class="zoom-buttons">
        <button
          class="ghost icon small"
          aria-label="Zoom in on the line"
          disabled={@view.is_shortest()}
          on.click={line_camera.zoom_by(3.0)}
        >
          <Icon name={icons.plus}/>
        </button>
        <button
          class="ghost icon small"
          aria-label="Zoom out of the line"
          disabled={@view.is_whole()}
          on.click={line_camera.zoom_by(1.0 / 3.0)}
        >
          <Icon name={icons.minus}/>
        </button>
        <button
          class="ghost icon small"
          aria-label="Show the whole line"
          disabled={@view.is_whole()}
          on.click={line_camera.show_all()}
        >
          <Icon name={icons.maximize}/>
        </button>
      </div>
    </header>
    <Plot view={@view}/>
    <ol class="ticks" aria-hidden="true">
      for tick in @view.ticks() {
        <li style.left="{percent(@view.share_of(tick))}%" class.last={@view.share_of(tick) > 0.9}>
          {tick.with_commas()}
        </li>
      }
    </ol>
    <Overview view={@view}/>
  </section>
}

// A bar for the whole drive, whose thumb is the part that's in view.
view Overview(view: Stretch) {
  // How far right of the thumb's middle the pointer took hold of it, in sectors.
  var grip: F64? = none

  fn sector_under(event: PointerEvent) -> F64 { event.x / event.width * F64(view.total) }

  fn take_hold(event: PointerEvent) {
    offset = sector_under(event) - (view.start + view.span / 2.0)
    @grip = if offset.abs() <= view.span / 2.0 { offset } else { 0.0 }
    drag(event)
  }

  fn drag(event: PointerEvent) {
    if @grip is some(offset) { line_camera.center_on(sector_under(event) - offset) }
  }

  <div
    id="overview"
    aria-hidden="true"
    on.pointerdown={take_hold(event)}
    on.pointermove={drag(event)}
    on.pointerup={@grip = none}
    on.pointercancel={@grip = none}
  >
    <div
      style.left="{percent(view.start / F64(view.total))}%"
      style.width="{percent(view.span / F64(view.total))}%"
    ></div>
  </div>
}
