// What a person can ask for that changes several parts of the page's state at once.
import widgets/toasts
import ../rules/report { Report }
import ./camera
import ./drive
import ./filler
import ./line_camera
import ./picking
import ./winding

// A new drive is seen whole, on the surface that has its longest defect.
pub fn open_list(report: Report) {
  drive.set_report(report)
  picking.clear()
  filler.put_down()
  winding.skip_to_platter()
  line_camera.show_all()
  camera.show_all()
  camera.show_surface(drive.survey.defects.first()?.surface else 0)
}

pub fn dismiss_selection() {
  left = picking.dismissal else return
  lost_fills = drive.fills.size - left.fills.size
  drive.dismiss(left)
  picking.clear()
  toasts.show("Dismissed {left.count.with_noun("bad sector")}.")
  if lost_fills > 0 {
    toasts.show(
      "Removed {lost_fills.with_noun("fill")} that ended at a dismissed sector.",
      kind: :warning,
      duration: 10s,
    )
  }
}
