// Which surface is on show, and how closely.
import extra/zoomable { Zoom, Zoomable }
import ../rules/geometry { Point, middle_of, track_pitch }
import ../rules/layout { Place }
import ./drive

// The platter's picture is a square of this many millimeters, with the spindle in the middle.
pub const picture_size = 108.0

var wanted_surface = 0
var zoom = Zoom.new()

// A change of layout may take away the surface that was chosen.
pub live surface = min(@wanted_surface, drive.layout.surfaces - 1)
pub live scale = @zoom.scale
pub live center = Point { x: (@zoom.x - 0.5) * picture_size, y: (@zoom.y - 0.5) * picture_size }

pub live is_on_the_hub = @scale >= 4.0 and @center.distance_to(Point { x: 0.0, y: 0.0 }) < 0.01

// Far enough to see single sectors, unless the tracks are very fine.
live most_scale = (5.0 / track_pitch(drive.layout)).clamp(8.0, 200.0)

pub fn show_surface(surface: Int) { @wanted_surface = surface }

pub fn look_at(point: Point, scale: F64) {
  fitted = scale.clamp(1.0, @most_scale)

  // The frame stays covered by the picture.
  edge = 0.5 / fitted
  shares = [point.x, point.y].map(it => (it / picture_size + 0.5).clamp(edge, 1.0 - edge))
  @zoom = Zoom.new(fitted, shares[0], shares[1])
}

pub fn show_all() { @zoom = Zoom.new() }

// Zooms in until these places fill most of the frame.
pub fn frame(places: [Place]) {
  points = places.map(place => middle_of(drive.layout, place).point())
  var low = points.first() else return
  var high = low
  for point in points {
    low = Point { x: min(low.x, point.x), y: min(low.y, point.y) }
    high = Point { x: max(high.x, point.x), y: max(high.y, point.y) }
  }

  size = max(high.x - low.x, high.y - low.y) * 1.4 + 3.0
  look_at(low.toward(high, 0.5), picture_size / size)
}

pub fn reveal_place(place: Place) {
  @wanted_surface = place.surface
  point = middle_of(drive.layout, place).point()
  off_center = max((point.x - @center.x).abs(), (point.y - @center.y).abs())
  if off_center > picture_size / 2.0 / @scale { look_at(point, @scale) }
}

// This is here because only a var's own file can let a view change it.
pub view Lens(children: view(), ...Zoomable) {
  <Zoomable label="Platter" zoom={edit @zoom} most={@most_scale} fills wheel_zooms ...>
    children()
  </Zoomable>
}
