// The controls that narrow and compare the games, which are folded away until they're wanted.
import icons { Icon }
import time { Date }
import ../library
import ../rules/choices { Choice, choices }
import ../rules/narrowing { Facet, Narrowing, Value }

table any_label(facet: Facet) -> Str {
  :opponent     => "All opponents"
  :variant      => "All variants"
  :time_control => "All time controls"
}

pub view Narrower() {
  var is_open = library.can_clear

  <section class="narrower">
    <button
      id="narrower"
      class="plain fold"
      aria-expanded={@is_open}
      on.click={@is_open = not @is_open}
    >
      <Icon name={if @is_open { icons.chevron_down } else { icons.chevron_right }}/>
      "Narrow or compare"
    </button>
    if @is_open { <Fields/> }
    <Showing/>
  </section>
}

view Fields() {
  <div class="fields">
    <DayField
      label="From"
      day={library.narrowed.from}
      on.pick={library.narrow(Narrowing { ..library.narrowed, from: value })}
    />
    <DayField
      label="To"
      day={library.narrowed.to}
      on.pick={library.narrow(Narrowing { ..library.narrowed, to: value })}
    />
    for facet in Facet.all { <FacetField facet={facet}/> }
    <DayField label="Compare at" day={library.compared_at} on.pick={library.compare_at(value)}/>
  </div>
}

// With no limit, a browser lets the year run on to six digits.
view DayField(label: Str, day: Date?, on.pick: Date?) {
  <label>{label}<input type="date" max="9999-12-31" value={day} on.input={on.pick(value)}/></label>
}

view FacetField(facet: Facet) {
  live chosen = library.narrowed.chosen(facet)
  live listed = choices(facet, library.reading.games, library.side, @chosen)

  fn choose(id: Str) {
    var next = copy library.narrowed
    next.choose(facet, @listed.first_where(choice => option_id(facet, choice.value) == id)?.value)
    library.narrow(next)
  }

  <label>
    {facet.title}
    <select
      value={if @chosen is some(one) { option_id(facet, one) } else { "" }}
      on.change={choose(value)}
    >
      <option value="">{any_label(facet)}</option>
      for choice in @listed key option_id(facet, choice.value) {
        <option value={option_id(facet, choice.value)}>{option_label(choice)}</option>
      }
    </select>
  </label>
}

// No name can be mistaken for "not given".
fn option_id(facet: Facet, value: Value) -> Text {
  if facet.key(value) is some(key) { "={key}" } else { "not given" }
}

fn option_label(choice: Choice) -> Text {
  name = if choice.value is :named(given) { given } else { "Not given" }
  "{name} ({choice.games.with_noun("game", "games")})"
}

view Showing() {
  // The button is about to go, and would take the focus with it.
  fn clear() {
    library.clear()
    Window.focus("narrower")
  }

  <div class="showing" class.is-set={library.can_clear}>
    <div role="status">
      if library.can_clear { <Counts/> }
    </div>
    if library.can_clear { <button class="small" on.click={clear()}>"Clear"</button> }
  </div>
}

view Counts() {
  live all = Narrowing {}.matches(library.reading.games, library.side)
  live undated = @all.count(game => game.date is none)

  <p>"Showing {library.matches.size.with_commas()} of {@all.size.with_noun("game", "games")}"</p>
  if library.matches.is_empty() { <p class="no-match">"No games match."</p> }
  if library.narrowed.has_dates() {
    <p class="muted">
      match @undated {
        0 => "None are undated."
        1 => "1 is undated, and left out."
        else => "{@undated.with_commas()} are undated, and left out."
      }
    </p>
  }
  if library.compared_at is some(day) { <p class="muted">"Compared at {day}."</p> }
}
