// The sliders that say what joins into one defect, and how wide a margin each error gets.
import ../rules/survey { Gap, MarginWidth }
import ../state/drive

pub view Tuning() {
  live settings = drive.settings

  <section aria-label="Joining and margins">
    <Slider
      label="Join across gaps of"
      reading={@settings.gap.with_noun("sector")}
      position={@settings.gap}
      most={7}
      on.slide={if Gap.of(value) is some(gap) { drive.set_gap(gap) }}
    />
    <Slider
      label="Margin across"
      reading={@settings.margin_tracks.with_noun("track")}
      position={@settings.margin_tracks}
      most={5}
      on.slide={if MarginWidth.of(value) is some(width) { drive.set_margin_tracks(width) }}
    />
    <Slider
      label="Margin along"
      reading={@settings.margin_sectors.with_noun("sector")}
      position={@settings.margin_sectors}
      most={5}
      on.slide={if MarginWidth.of(value) is some(width) { drive.set_margin_sectors(width) }}
    />
  </section>
}

view Slider(label: Str, reading: Str, position: Int, most: Int, on.slide: Int) {
  <div class="slider">
    <p aria-hidden="true">{label}<b>{reading}</b></p>
    <input
      type="range"
      aria-label={label}
      aria-valuetext={reading}
      min="0"
      max={most}
      value={position}
      on.input={on.slide(value)}
    />
  </div>
}
