import ./views/nautilus { Nautilus }

view Page() {
  <div class="page dark">
    <main><Nautilus/></main>
  </div>
}
