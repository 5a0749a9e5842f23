// One surface, with its errors where they really lie.
import extra/zoomable { Zoom, Zoomable }
import ../drawing/paths { runs_path }
import ../rules/geometry { track_pitch }
import ../state/camera
import ../state/drive
import ./disc { Disc }

var zoom = Zoom.new()

pub view Platter() {
  live pitch = track_pitch(drive.layout)
  live margins = runs_path(drive.layout, camera.surface, drive.survey.spares.runs)

  <Zoomable label="Platter" class="platter" zoom={edit @zoom} most={48.0} fills wheel_zooms>
    <svg
      id="platter"
      viewBox="-54 -54 108 108"
      role="img"
      aria-label="The errors on surface {camera.surface}"
      style.--hair="{0.2 / @zoom.scale}px"
    >
      <Disc layout={drive.layout} scale={@zoom.scale}/>
      <path class="margins" d={@margins} stroke-width={@pitch}/>
      for marks in drive.marks[camera.surface] {
        <g class="marks kind-{marks.kind.name}">
          <path class="beads" d={marks.path}/>
          <path class="cells" d={marks.path} stroke-width={@pitch}/>
        </g>
      }
    </svg>
  </Zoomable>
}
