// What a person can ask for that changes several parts of the page's state at once.
import widgets/toasts
import ../rules/error_list { LineCount }
import ../rules/fill { Fill }
import ../rules/list_name { edited_name }
import ../rules/samples { Sample }
import ../rules/sectors { Sectors }
import ./camera
import ./drive
import ./filler
import ./line_camera
import ./picking
import ./winding

pub fn open_list(name: Str, errors: Sectors, unread_lines: LineCount, fills: [Fill]) {
  drive.load(name, errors, unread_lines, fills)
  look_afresh()
}

pub fn open_sample(sample: Sample) {
  drive.load_sample(sample)
  look_afresh()
}

pub fn dismiss_selection() {
  left = picking.dismissal else return
  lost_fills = drive.fills.size - left.fills.size
  drive.load(edited_name(drive.name), left.errors, drive.unread_lines, left.fills)
  picking.clear()
  toasts.show("Dismissed {left.count.with_noun("bad sector")}.")
  if lost_fills > 0 {
    toasts.show(
      "Removed {lost_fills.with_noun("fill")} that ended at a dismissed sector.",
      kind: :warning,
      duration: 10s,
    )
  }
}

// A new drive is seen whole, on the surface that has its longest defect.
fn look_afresh() {
  picking.clear()
  filler.put_down()
  winding.skip_to_platter()
  line_camera.show_all()
  camera.show_all()
  camera.show_surface(drive.survey.defects.first()?.surface else 0)
}
