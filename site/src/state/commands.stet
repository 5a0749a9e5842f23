// What a person can ask for that changes several parts of the page's state at once.
import widgets/toasts
import ../rules/report { Report }
import ./camera
import ./drive
import ./filler
import ./line_camera
import ./picking
import ./tools
import ./winding

// A new drive is seen whole, on the surface that has its longest defect.
pub fn open_list(report: Report) {
  drive.set_report(report)
  picking.clear()

  // A draft fill names the old list's sectors, but Scratch it suits any list.
  if tools.in_hand == :filler { tools.put_down() }
  winding.skip_to_platter()
  line_camera.show_all()
  camera.show_all()
  camera.show_surface(drive.survey.defects.first()?.surface else 0)
}

// Returns false if there's no fill that may be added.
pub fn confirm_fill() -> Bool {
  some(:fits(added, _)) = filler.proposal else return false
  tools.put_down()
  drive.add_fill(added)
  picking.pick_sector(added.low)
  true
}

pub fn dismiss_selection() {
  left = picking.dismissal else return
  lost_fills = drive.fills.size - left.fills.size
  drive.dismiss(left)
  picking.clear()
  toasts.show("Dismissed {left.count.with_noun("bad sector")}.")
  if lost_fills > 0 {
    toasts.show(
      "Removed {lost_fills.with_noun("fill")} that ended at a dismissed sector.",
      kind: :warning,
      duration: 10s,
    )
  }
}
