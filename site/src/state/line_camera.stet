// Which part of the number line is in view.
import extra/gestures { Motion }
import ../drawing/stretch { Stretch }
import ../rules/runs { Run }
import ./drive

var wanted: Stretch? = none

live total = drive.layout.sector_count()

// A view that was chosen under another layout would mean nothing now.
pub live stretch = if @wanted is some(view) and view.total == @total {
  view
} else {
  Stretch.whole(@total)
}

// `width` is the line's, in the same pixels as the motion.
pub fn follow(motion: Motion, width: F64) {
  @wanted = @stretch.moved(motion.x / width, motion.dx / width, motion.scale)
}

pub fn zoom_by(scale: F64) { @wanted = @stretch.moved(0.5, 0.0, scale) }

pub fn center_on(middle: F64) { @wanted = @stretch.centered_on(middle) }

pub fn show_run(run: Run) { @wanted = Stretch.around(run, @total) }

pub fn show_all() { @wanted = none }
