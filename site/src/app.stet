import ./views/masthead { Masthead }
import ./views/nautilus { Nautilus }
import ./views/side_picker { SidePicker }
import ./views/trail { Trail }

view Page() {
  <div class="page dark">
    <Masthead/>
    <main class="stage">
      <Trail/>
      <Nautilus/>
    </main>
    <aside class="panel" aria-label="Details">
      <SidePicker/>
    </aside>
  </div>
}
