import icons { Icon }
import ./views/stage { Stage }
import ./views/summary { Summary }

view Page() {
  <main class="bench dark">
    <header class="masthead">
      <Icon name={icons.disc_3}/>
      <h1>"Disk Surface Error Viewer"</h1>
    </header>
    <aside class="totals panel" aria-label="The drive"><Summary/></aside>
    <Stage/>
  </main>
}
