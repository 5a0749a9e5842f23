// How far the stage has got between showing a line and showing a platter.
import ../drawing/wrapping { Form }
import ./camera

const move_ms = 1500.0
const pause = 1100ms

pub var form = Form.platter
pub var progress = 2.0
pub live is_platter = @progress >= 2.0

// Goes through each form in turn, and pauses between them.
action play(forms: List<Form>) {
  restart if running

  camera.show_all()
  for i, next in forms {
    if i > 0 { await sleep(pause) }
    @form = next
    await glide_to(F64(Int(next)))
  }
}

fn glide_to(goal: F64) {
  from = @progress
  if from != goal and not Window.matches_media("(prefers-reduced-motion: reduce)") {
    began = await Window.next_frame()
    loop {
      share = (await Window.next_frame() - began) / (move_ms * (goal - from).abs().sqrt())
      if share >= 1.0 { break }
      @progress = from + (goal - from) * share * share * (3.0 - 2.0 * share)
    }
  }

  @progress = goal
}

pub fn turn_into(form: Form) {
  if form != @form or play.running { play([form]) }
}

pub fn demonstrate() {
  @progress = 0.0
  play([:line, :tracks, :platter])
}

pub fn skip_to_platter() {
  play.stop()
  (@form, @progress) = (:platter, 2.0)
}
