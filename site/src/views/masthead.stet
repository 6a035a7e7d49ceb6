// The title, and the choice of games.
import ../journey
import ../library { Collection }

fn open(collection: Collection) {
  library.open(collection)
  journey.go_to([])
}

pub view Masthead() {
  <header class="masthead">
    <hgroup>
      <h1>"The Shell of Openings"</h1>
      <p>"Where your habits lead, and where your fortunes divide"</p>
    </hgroup>
    <select aria-label="Collection" value={library.collection} on.change={open(value)}>
      for collection in Collection.all if collection != :own or not library.own_text.is_blank() {
        <option value={collection.name}>{collection.title}</option>
      }
    </select>
  </header>
}
