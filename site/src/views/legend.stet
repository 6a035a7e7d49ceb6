// How to read the drawing.
pub view Legend() {
  <ul class="legend" aria-label="Key">
    <li>"Losing"<span class="scale"></span>"Winning"</li>
    <li>"More area in a ring, more games"</li>
    <li><span class="bead"></span>"did far better than"<span class="bead black"></span></li>
    <li><span class="lip"></span>"Games end"</li>
  </ul>
}
