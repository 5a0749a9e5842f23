// What a person can ask for that changes several parts of the page's state at once.
import ../rules/error_list { LineCount }
import ../rules/fill { Fill }
import ../rules/samples { Sample }
import ../rules/sectors { Sectors }
import ./camera
import ./drive
import ./filler
import ./line_camera
import ./picking
import ./winding

pub fn open_list(name: Str, errors: Sectors, unread_lines: LineCount, fills: [Fill]) {
  drive.load(name, errors, unread_lines, fills)
  look_afresh()
}

pub fn open_sample(sample: Sample) {
  drive.load_sample(sample)
  look_afresh()
}

// A new drive is seen whole, on the surface that has its longest defect.
fn look_afresh() {
  picking.clear()
  filler.put_down()
  winding.skip_to_platter()
  line_camera.show_all()
  camera.show_all()
  camera.show_surface(drive.survey.defects.first()?.surface else 0)
}
