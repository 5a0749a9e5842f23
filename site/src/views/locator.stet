// Turns a sector's number into its place, or a place into its number, and selects that sector.
import ../rules/layout { Layout, Place }
import ../state/drive
import ../state/picking

pub view Locator() {
  var sector: Int? = none
  var surface: Int? = none
  var track: Int? = none
  var position: Int? = none
  var problem = ""

  // Only one side is filled in while what's typed names no sector.
  live names_a_sector = @sector is not none and @surface is not none

  // Typing that names no sector clears the selection, and has to outlast that.
  task follow_selection {
    restart on picking.current

    if @names_a_sector or picking.current != :nothing { fill_in(picking.current.cursor()) }
  }

  task follow_layout {
    restart on drive.layout

    fill_in(picking.current.cursor())
  }

  fn fill_in(number: Int?) {
    @sector = number
    fill_in_place(number.map(it => drive.layout.place_of(it)))
  }

  fn fill_in_place(place: Place?) {
    (@surface, @track, @position, @problem) = (place?.surface, place?.track, place?.position, "")
  }

  fn go_to(number: Int) {
    fill_in(number)
    picking.pick_sector(number)
  }

  // Nothing is selected, and the side that isn't being typed in is blank, until the other side
  // makes sense.
  fn read_number() {
    picking.clear()
    fill_in_place(none)
    number = @sector else return
    if drive.layout.has_sector(number) {
      go_to(number)
    } else {
      @problem = limit("Sectors", drive.layout.sector_count())
    }
  }

  fn read_place() {
    picking.clear()
    (@sector, @problem) = (none, "")
    (some(on_surface), some(on_track), some(along)) = (@surface, @track, @position) else return
    place = Place { surface: on_surface, track: on_track, position: along }
    if drive.layout.has_place(place) {
      go_to(drive.layout.sector_at(place))
    } else {
      @problem = fault_of(drive.layout, place)
    }
  }

  // Outside a form, text that isn't a number would go when its field was left.
  <form class="locator" role="group" aria-label="Find a sector">
    <p id="locator-problem" class="danger" role="status">{@problem}</p>
    <label>
      "Sector" <input id="find" inputmode="numeric" value={edit @sector} on.input={read_number()}/>
    </label>
    <span class="equals" aria-hidden="true">"="</span>
    <label>
      "Surface"
      <input class="short" inputmode="numeric" value={edit @surface} on.input={read_place()}/>
    </label>
    <label>"Track" <input inputmode="numeric" value={edit @track} on.input={read_place()}/></label>
    <label>
      "Position" <input inputmode="numeric" value={edit @position} on.input={read_place()}/>
    </label>
  </form>
}

fn limit(things: Str, count: Int) -> Text { "{things} go from 0 to {(count - 1).with_commas()}." }

fn fault_of(layout: Layout, place: Place) -> Text {
  if not 0 <= place.surface < layout.surfaces { return limit("Surfaces", layout.surfaces) }
  if not 0 <= place.track < layout.track_count() { return limit("Tracks", layout.track_count()) }
  limit("That track's positions", layout.sectors_on(place.track))
}
