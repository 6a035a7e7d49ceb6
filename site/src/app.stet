import ./views/nautilus { Nautilus }
import ./views/trail { Trail }

view Page() {
  <div class="page dark">
    <header class="masthead">
      <hgroup>
        <h1>"The Shell of Openings"</h1>
        <p>"Where your habits lead, and where your fortunes divide"</p>
      </hgroup>
    </header>
    <main class="stage">
      <Trail/>
      <Nautilus/>
    </main>
  </div>
}
