// The measurements of whatever is selected.
import icons { Icon }
import ../drawing/words { defect_name, degrees, millimeters, place_text, span_text, sweep_text }
import ../rules/geometry { middle_of }
import ../rules/runs { Run }
import ../rules/survey { Defect }
import ../state/commands
import ../state/drive
import ../state/picking
import ../state/tools
import ../state/winding

const double_tap_ms = 500.0

pub view Details() {
  <section id="details" class="panel" aria-label="Selection">
    match picking.current {
      :nothing => <Welcome/>
      :good_sector(sector) => <GoodSector sector={sector}/>
      :defect(index, sector) => if drive.survey.defects.get(index) is some(defect) {
        <DefectFacts defect={defect} index={index} sector={sector}/>
      }
      :range(run) => <RangeFacts run={run}/>
    }
  </section>
}

view Welcome() {
  <header>
    <h2>"One list, two pictures"</h2>
    <button
      class="small"
      on.click={
        winding.demonstrate()
        Window.scroll_into_view("stage")
      }
    >
      <Icon name={icons.play}/>"Watch it wrap"
    </button>
  </header>
  <p>
    "A scratch spoils a sector or two on each track, and those are thousands of numbers apart. "
    "On the line they look like noise. On the platter they join up."
  </p>
  <p class="hint">
    if drive.survey.defects.is_empty() {
      "Paste some errors, or press “Scratch it” and draw."
    } else {
      "Click a mark in either picture, or drag along the line."
    }
  </p>
}

view Heading(children: view()) {
  <header>
    <h2>children()</h2>
    <button
      class="small"
      on.click={
        picking.zoom_to_selection()
        Window.scroll_into_view("stage")
      }
    >
      <Icon name={icons.scan_search}/>"Zoom to it"
    </button>
    <button class="ghost icon small" aria-label="Clear the selection" on.click={picking.clear()}>
      <Icon name={icons.x}/>
    </button>
  </header>
}

view Footer(children: view()) {
  <footer>
    <p>children()</p>
    if picking.dismissal is not none { <DismissButton/> }
  </footer>
}

// It may appear under the finger that selects a mark, and be sent the click that ends that tap. It
// then takes neither that click nor the rest of a double tap.
view DismissButton() {
  var was_touched = false
  var deaf_until = 0.0

  fn press(event: PointerEvent) {
    if event.touch and not @was_touched { @deaf_until = event.time_stamp + double_tap_ms }
    if not event.touch or event.time_stamp >= @deaf_until { commands.dismiss_selection() }
  }

  <button
    id="dismiss"
    class="small"
    class.floating={tools.in_hand != :filler}
    on.pointerdown={@was_touched = true}
    on.click={press(event)}
  >
    <Icon name={icons.eraser}/>"Dismiss"
  </button>
}

view Fact(name: Str, value: Str, ...div) {<div ...><dt>{name}</dt><dd>{value}</dd></div>}

view FilledFact(count: Int) {
  if count > 0 {
    <Fact class="main kind-filled" name="Filled" value={count.with_commas()}/>
  }
}

view DefectFacts(defect: Defect, index: Int, sector: Int) {
  live shape = defect.shape
  live numbers = span_text(defect.sectors.min() else 0, defect.sectors.max() else 0)

  <Heading>
    <span class="name kind-{@shape.kind.name}">{defect_name(@shape, index)}</span>
    if @shape.sweep.crosses_zero() { " " <span class="badge">"Crosses 0°"</span> }
  </Heading>
  <dl>
    <Fact class="main" name="Length" value={millimeters(@shape.length)}/>
    <Fact class="main" name="Bad sectors" value={defect.errors.size.with_commas()}/>
    <FilledFact count={defect.filled_count()}/>
    <Fact class="main" name="Spares needed" value={defect.spares.with_commas()}/>
    <Fact name="Surface" value="{defect.surface}"/>
    <Fact name="Tracks" value={span_text(@shape.outer_track, @shape.inner_track)}/>
    <Fact name="Angle" value={sweep_text(@shape.sweep)}/>
  </dl>
  <Footer>
    if drive.survey.filling.filled.has(sector) { "Sector {sector.with_commas()} is filled. " }
    "On the line: {@numbers}"
  </Footer>
}

view GoodSector(sector: Int) {
  live place = drive.layout.place_of(sector)
  live middle = middle_of(drive.layout, @place)
  live is_retired = drive.survey.spares.has(sector)

  <Heading>"Sector {sector.with_commas()}"</Heading>
  <dl>
    <Fact class="main" name="Zone" value="{drive.layout.zone_of(@place.track)}"/>
    <Fact class="main" name="Radius" value={millimeters(@middle.radius)}/>
    <Fact class="main" name="Angle" value={degrees(@middle.turn)}/>
  </dl>
  <p>"It's at {place_text(drive.layout, sector)}."</p>
  <p>
    if @is_retired {
      "It passed the test, but it's in a safety margin, so it takes a spare."
    } else {
      "It passed the test, and stays in use."
    }
  </p>
}

view RangeFacts(run: Run) {
  <Heading>{span_text(run.start, run.end - 1)}</Heading>
  <dl>
    <Fact class="main" name="Defects met" value={picking.defects.size.with_commas()}/>
    <Fact
      class="main"
      name="Bad sectors"
      value={(picking.sectors.size() - picking.filled_count).with_commas()}
    />
    <FilledFact count={picking.filled_count}/>
    <Fact class="main" name="Spares needed" value={drive.survey.spares_within(run).with_commas()}/>
  </dl>
  <Footer>
    "From {place_text(drive.layout, run.start)}"<br/>"to {place_text(drive.layout, run.end - 1)}."
  </Footer>
}
