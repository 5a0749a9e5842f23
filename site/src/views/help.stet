// Says how the page works things out, and how to get about in it.
import widgets/dialog
import widgets/shortcuts
import ../rules/fill { max_fills }
import ../rules/geometry { hub_radius, rim_radius }
import ../rules/kind { arc_slimness, spot_length, spot_slimness }
import ../rules/report { max_errors }
import ../state/keys

pub view HelpDialog(on.close) {
  <dialog.Dialog class="help" aria-labelledby="help-title" on.close={on.close()}>
    <h2 id="help-title" tabindex="-1" autofocus>"How it works"</h2>
    <div class="halves">
      <div><Method/><AboutFills/></div>
      <div>
        <h3>"Getting about"</h3>
        <p>
          "Scroll or pinch to zoom either picture. Drag the platter to move it. Drag along the line "
          "to select, or with Shift to slide it. With the focus on a picture, the arrows, +, − and "
          "0 move it too."
        </p>
        <shortcuts.Sheet commands={keys.commands}/>
        <AboutDismissing/>
      </div>
    </div>
    <footer><button class="primary" on.click={on.close()}>"Close"</button></footer>
  </dialog.Dialog>
}

view Method() {
  <h3>"Defects"</h3>
  <p>
    "Two errors on one surface join if the gap between them is small enough, both in tracks and in "
    "sectors. A defect is measured along the white line down its middle, on tracks that lie from "
    "{hub_radius.to_fixed(0)} to {rim_radius.to_fixed(0)} mm from the spindle."
  </p>
  <p>
    "A "
    <b class="kind-spot">"spot"</b>
    " is one sector, or under {spot_length.to_fixed(0)} mm long, or under "
    "{spot_slimness.to_fixed(0)} times as long as it's wide. An " <b class="kind-arc">"arc"</b>
    " goes at least {arc_slimness.to_fixed(0)} times as far along the tracks as across them. "
    "Anything else is a " <b class="kind-scratch">"scratch"</b> "."
  </p>
  <h3>"Spares"</h3>
  <p>
    "Each bad sector takes a spare, and so does each sector in the " <b>"margin"</b>
    " on every side of it. The list gives what a defect would need on its own. Where two defects' "
    "margins overlap, the drive's total counts those sectors once."
  </p>
}

view AboutFills() {
  <h3>"Fills"</h3>
  <p>
    "A faint scratch fails only some of its sectors. Press “Fill in”, click two of its marks or type "
    "their numbers, and choose a line that's straight, or round the spindle. The good sectors on it "
    "are " <b class="kind-filled">"filled"</b>
    ". They join defects and take spares as errors do, but aren't counted as bad."
  </p>
  <p>
    "A list keeps up to {max_fills} fills, and exports them with its bad sectors. One doesn't fit "
    "if its ends aren't on one surface, if it leaves the tracks, or if it would take bad and filled "
    "sectors past {max_errors.with_commas()}. It then fills nothing, and the drive can't pass."
  </p>
}

view AboutDismissing() {
  <h3>"False alarms"</h3>
  <p>
    "If sectors pass a retest, select their defect or a range, and press “Dismiss” or the Delete "
    "key. They're good again, and the list's name gains “, edited”. A fill that ends at one of them "
    "goes too. Undo brings it all back."
  </p>
}
