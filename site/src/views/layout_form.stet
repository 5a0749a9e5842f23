// The drive's invented layout, and the dialog that changes it.
import widgets/dialog
import ../rules/layout { InnerSectors, Layout, SurfaceCount, ZoneCount, ZoneStep, ZoneWidth }
import ../rules/survey { Pool, Settings }
import ../state/drive
import ../state/sheets

pub view LayoutCard() {
  <section class="layout-card" aria-label="Layout">
    <p id="layout" class="muted">{summary_of(drive.layout)}</p>
    <button class="small" on.click={sheets.open(:layout)}>"Change the layout"</button>
  </section>
}

fn summary_of(layout: Layout) -> Text {
  (outer, inner) = (layout.sectors_on(0), layout.inner_sectors)
  "{layout.surfaces.with_noun("surface")} of {layout.track_count().with_commas()} tracks, which hold "
    + "{outer.with_commas()} sectors at the rim and {inner.with_commas()} at the hub."
}

pub view LayoutDialog(settings: Settings, on.close) {
  var surfaces: SurfaceCount? = settings.layout.surfaces
  var zones: ZoneCount? = settings.layout.zones
  var tracks_per_zone: ZoneWidth? = settings.layout.tracks_per_zone
  var inner_sectors: InnerSectors? = settings.layout.inner_sectors
  var zone_step: ZoneStep? = settings.layout.zone_step
  var spare_pool: Pool? = settings.spare_pool
  live draft = read_draft()

  fn read_draft() -> Layout? {
    Layout {
      surfaces: try @surfaces,
      zones: try @zones,
      tracks_per_zone: try @tracks_per_zone,
      inner_sectors: try @inner_sectors,
      zone_step: try @zone_step,
    }
  }

  fn fill_in_usual() {
    usual = Layout {}
    (@surfaces, @zones, @tracks_per_zone) = (usual.surfaces, usual.zones, usual.tracks_per_zone)
    (@inner_sectors, @zone_step) = (usual.inner_sectors, usual.zone_step)
    @spare_pool = Settings {}.spare_pool
  }

  fn apply() {
    (some(layout), some(pool)) = (@draft, @spare_pool) else return
    drive.set_layout(layout, pool)
    on.close()
  }

  <dialog.Dialog aria-labelledby="layout-title" on.close={on.close()}>
    <form on.submit={apply()}>
      <h2 id="layout-title">"The drive's layout"</h2>
      <p class="muted">
        "Numbers go round track 0 of each surface in turn, then round track 1, and so on to the hub. "
        "The errors keep their numbers, so under the wrong layout a scratch falls apart."
      </p>
      <div class="fields">
        <label>
          "Surfaces"
          <input required inputmode="numeric" value={edit @surfaces}/>
          <small>"1 to 8"</small>
        </label>
        <label>
          "Zones" <input required inputmode="numeric" value={edit @zones}/><small>"2 to 16"</small>
        </label>
        <label>
          "Tracks in a zone"
          <input required inputmode="numeric" value={edit @tracks_per_zone}/>
          <small>"1 to 500"</small>
        </label>
        <label>
          "Sectors at the hub"
          <input required inputmode="numeric" value={edit @inner_sectors}/>
          <small>"32 to 5,000 a track"</small>
        </label>
        <label>
          "More for each zone"
          <input required inputmode="numeric" value={edit @zone_step}/>
          <small>"1 to 500 a track"</small>
        </label>
        <label>
          "Spare sectors"
          <input required inputmode="numeric" value={edit @spare_pool}/>
          <small>"For the whole drive"</small>
        </label>
      </div>
      <p id="draft" role="status">
        if @draft is some(layout) and @spare_pool is not none {
          "{summary_of(layout)} That makes {layout.sector_count().with_commas()} sectors."
        } else {
          <span class="danger">"Each field needs a whole number in its range."</span>
        }
      </p>
      <footer>
        <button type="button" class="usual" on.click={fill_in_usual()}>"Fill in the usual"</button>
        <button type="button" on.click={on.close()}>"Cancel"</button>
        <button class="primary">"Apply"</button>
      </footer>
    </form>
  </dialog.Dialog>
}
