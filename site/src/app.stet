import widgets/toasts
import widgets/tooltips
import ./views/defects { Defects }
import ./views/details { Details }
import ./views/layout_form { LayoutCard }
import ./views/tuning { Tuning }
import ./views/line { NumberLine }
import ./views/stage { Stage }
import ./views/summary { Summary }
import ./views/toolbar { Toolbar }

view Page() {
  <main class="bench dark">
    <Toolbar/>
    <aside class="totals panel" aria-label="The drive"><Summary/><Tuning/><LayoutCard/></aside>
    <Stage/>
    <NumberLine/>
    <div class="findings"><Details/><Defects/></div>
    <toasts.ToastList/>
    <tooltips.Tooltips/>
  </main>
}
