// The title, and the choice of games.
import icons { Icon }
import ../editor
import ../journey
import ../library
import ../viewpoint { Collection }

fn open(collection: Collection) {
  library.open(collection)
  journey.go_to([])
}

pub view Masthead() {
  <header class="masthead">
    <hgroup>
      <h1>"The Shell of Openings"</h1>
      <p>"Where your habits lead, and where your fortunes divide"</p>
    </hgroup>
    <select aria-label="Collection" value={library.collection} on.change={open(value)}>
      for collection in Collection.all if collection != :own or library.has_own_games {
        <option value={collection.name}>{collection.title}</option>
      }
    </select>
    <button class="primary" on.click={editor.open()}>
      <Icon name={icons.clipboard_paste}/>
      if library.has_own_games { "Edit my games" } else { "Paste your games" }
    </button>
  </header>
}
