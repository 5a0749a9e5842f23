// Turns a sector's number into its place, or a place into its number, and selects that sector.
import ../rules/layout { Layout, Place }
import ../state/drive
import ../state/picking

pub view Locator() {
  var sector: Int? = none
  var surface: Int? = none
  var track: Int? = none
  var position: Int? = none
  var problem = ""

  // The layout in which what's typed names no sector, or none if the fields show the selection.
  var mistyped_in: Layout? = none

  // Mistyping itself clears the selection, so it stays until something else is selected, or until
  // another layout gives the numbers a new meaning.
  live keeps_typing = @mistyped_in == drive.layout and picking.current == :nothing

  task follow_selection {
    restart on picking.current, drive.layout

    if not @keeps_typing { show(picking.current.cursor()) }
  }

  fn show(number: Int?) {
    (@sector, @problem, @mistyped_in) = (number, "", none)
    show_place(number.map(it => drive.layout.place_of(it)))
  }

  fn show_place(place: Place?) {
    (@surface, @track, @position) = (place?.surface, place?.track, place?.position)
  }

  fn go_to(number: Int) {
    show(number)
    picking.pick_sector(number)
  }

  // Typing counts as mistyping until it's found to name a sector. Meanwhile nothing is selected,
  // and the side that isn't being typed in is blank.
  fn begin_reading() {
    picking.clear()
    (@problem, @mistyped_in) = ("", drive.layout)
  }

  fn read_number() {
    begin_reading()
    show_place(none)
    number = @sector else return
    if drive.layout.has_sector(number) {
      go_to(number)
    } else {
      @problem = limit("Sectors", drive.layout.sector_count())
    }
  }

  fn read_place() {
    begin_reading()
    @sector = none
    (some(on_surface), some(on_track), some(along)) = (@surface, @track, @position) else return
    place = Place { surface: on_surface, track: on_track, position: along }
    if drive.layout.has_place(place) {
      go_to(drive.layout.sector_at(place))
    } else {
      @problem = fault_of(drive.layout, place)
    }
  }

  // Outside a form, text that isn't a number would go when its field was left.
  <form class="locator" role="group" aria-label="Find a sector">
    <p id="locator-problem" class="danger" role="status">{@problem}</p>
    <label>
      "Sector" <input id="find" inputmode="numeric" value={edit @sector} on.input={read_number()}/>
    </label>
    <span class="equals" aria-hidden="true">"="</span>
    <label>
      "Surface"
      <input class="short" inputmode="numeric" value={edit @surface} on.input={read_place()}/>
    </label>
    <label>"Track" <input inputmode="numeric" value={edit @track} on.input={read_place()}/></label>
    <label>
      "Position" <input inputmode="numeric" value={edit @position} on.input={read_place()}/>
    </label>
  </form>
}

fn limit(things: Str, count: Int) -> Text { "{things} go from 0 to {(count - 1).with_commas()}." }

fn fault_of(layout: Layout, place: Place) -> Text {
  if not 0 <= place.surface < layout.surfaces { return limit("Surfaces", layout.surfaces) }
  if not 0 <= place.track < layout.track_count() { return limit("Tracks", layout.track_count()) }
  limit("That track's positions", layout.sectors_on(place.track))
}
