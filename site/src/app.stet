// A drive test's bad sectors, shown on a number line and on the platters.
import widgets/toasts
import widgets/tooltips
import ./state/drive
import ./state/keys
import ./state/sheets
import ./views/defects { Defects }
import ./views/details { Details }
import ./views/fills { Fills }
import ./views/help { HelpDialog }
import ./views/layout_form { LayoutCard, LayoutDialog }
import ./views/line { NumberLine }
import ./views/paste { PasteDialog }
import ./views/stage { Stage }
import ./views/summary { Summary }
import ./views/toolbar { Toolbar }
import ./views/tuning { Tuning }

// Every file that the page writes is about the list and the settings that it has at that moment.
claim before toolbar.download(_, survey) {
  survey.is_of(drive.settings, drive.reported, drive.unread_lines, drive.fills)
}

claim never uses Files.download except [toolbar.download]

view Page() {
  <main class="bench dark" on.keydown={keys.press(event)} on.paste={paste.take_up(event)}>
    <Toolbar/>
    <aside class="totals panel" aria-label="The drive"><Summary/><Tuning/><LayoutCard/></aside>
    <Stage/>
    <div class="findings"><Details/><Defects/><Fills/></div>
    <NumberLine/>
    match sheets.current {
      some(:paste) => <PasteDialog on.close={sheets.close()}/>
      some(:layout) => <LayoutDialog settings={drive.settings} on.close={sheets.close()}/>
      some(:help) => <HelpDialog on.close={sheets.close()}/>
      none => {}
    }
    // A toast's × would otherwise be called "Dismiss" too.
    <toasts.ToastList dismiss_label="Close the notice"/>
    <tooltips.Tooltips/>
  </main>
}
