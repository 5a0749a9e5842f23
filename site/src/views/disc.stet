// The bare platter: its zones, its hub and a dial of angles.
import ../drawing/paths { coordinates }
import ../rules/geometry { Point, Polar, hub_radius, radius_at }
import ../rules/layout { Layout }

const edge_radius = 47.2

pub view Disc(layout: Layout, scale: F64) {
  <defs>
    <linearGradient id="sheen" x1="0" y1="0" x2="1" y2="1">
      <stop offset="0" stop-color="#323d52"/>
      <stop offset="0.35" stop-color="#1a2130"/>
      <stop offset="0.65" stop-color="#171d2a"/>
      <stop offset="1" stop-color="#2c3649"/>
    </linearGradient>
  </defs>
  <circle class="edge" r={edge_radius} fill="url(#sheen)"/>
  for zone in 0..=layout.zones {
    <circle class="zone" r={radius_at(layout, F64(zone * layout.tracks_per_zone))}/>
  }
  <circle class="clamp" r="15.5" fill="url(#sheen)"/>
  <circle class="spindle" r="4.5"/>
  for screw in 0..6 {
    <circle class="screw" cy="-10.5" r="1.2" transform="rotate({screw * 60 + 30})"/>
  }
  for degrees in 0..360 by 10 {
    <path
      class="tick"
      d="M0 {-edge_radius}v{if degrees % 30 == 0 { -1.1 } else { -0.5 }}"
      transform="rotate({degrees})"
    />
  }
  for degrees in 0..360 by 30 {
    <Upright at={Polar { radius: 50.8, turn: F64(degrees) / 360.0 }.point()} scale={scale}>
      <text>"{degrees}°"</text>
    </Upright>
  }
  <path class="zero" d="M0 {-hub_radius}V{-edge_radius}"/>
}

// Draws its children at a point of the platter, in units that stay about a pixel wide at any zoom.
pub view Upright(at: Point, scale: F64, children: view()) {
  <g transform="translate({coordinates(at)}) scale({0.2 / scale})">children()</g>
}
