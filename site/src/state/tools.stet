// Which tool is in hand. There's one at most, and a tool that's put down forgets its unfinished
// work.
import ./filler
import ./scribe
import ./winding

// Their buttons are Scratch it and Fill in.
pub type Tool = scribe | filler

pub var in_hand: Tool? = none

pub fn toggle(tool: Tool) {
  was_in_hand = @in_hand == tool
  put_down()
  if was_in_hand { return }
  @in_hand = tool
  winding.skip_to_platter()
}

pub fn put_down() {
  @in_hand = none
  scribe.cancel()
  filler.cancel()
}
