// Where you paste your games, and see which of them can't be read.
import icons { Icon }
import uploads
import widgets/dialog
import ../editor

// A code field keeps Tab for indenting until Escape is pressed, and here that closes the dialog.
fn tab_out(event: KeyEvent) {
  if event.key != "Tab" { return }
  event.prevent_default()
  if event.shift {
    Window.focus(if editor.can_save { "save" } else { "cancel" })
  } else {
    Window.focus_match(".games-dialog :is(ul, button)", 0)
  }
}

pub view GamesDialog() {
  <dialog.Dialog class="games-dialog" aria-label="My games" on.close={editor.close()}>
    <uploads.DropZone class="stack frame" on.files={for file in value { editor.add_file(file) }}>
      <div class="stack contents">
        <h2>"My games"</h2>
        <Formats/>
        <editor.Field on.keydown={tab_out(event)}/>
        <Verdict/>
      </div>
      <footer>
        <uploads.FileButton
          class="ghost"
          accept=".txt,.pgn,.csv,text/plain"
          on.files={for file in value { editor.add_file(file) }}
        >
          <Icon name={icons.file_plus}/>"Add a file"
        </uploads.FileButton>
        <button
          class="ghost"
          disabled={editor.text.is_blank()}
          on.click={Files.download(Files.from_bytes("games.txt", "text/plain", editor.text.bytes))}
        >
          <Icon name={icons.download}/>"Download"
        </button>
        <button id="cancel" class="end" on.click={editor.discard()}>"Cancel"</button>
        <button id="save" class="primary" disabled={not editor.can_save} on.click={editor.save()}>
          if editor.text.is_blank() and editor.can_save {
            "Remove my games"
          } else {
            "Grow the shell"
          }
        </button>
      </footer>
    </uploads.DropZone>
  </dialog.Dialog>
}

view Formats() {
  <p class="muted">
    "Write a game on each line: its moves, by any names you like, and then its result. PGN works too. Your games stay in this browser."
  </p>
  <dl class="formats">
    <dt><code>"2026-03-01 Ada vs Ben: e4 e5 1-0"</code></dt>
    <dd>"Ada moved first, and won. Or end with 0-1, draw or “Ben won”."</dd>
    <dt><code>"chop wood, fish, plow, loss"</code></dt>
    <dd>"With no names, win, loss or draw is how you did. A date is optional."</dd>
    <dt><code>"Same player: Ada = ada_l = AdaL"</code></dt>
    <dd>"These names are one player, shown by the first."</dd>
  </dl>
}

view Verdict() {
  problems = editor.reading.problems

  <div class="verdict">
    <div role="status">
      <p>
        <strong>"{editor.reading.games.size.with_noun("game", "games")} read"</strong>
        if not problems.is_empty() {
          <span class="danger">", and {problems.size.with_commas()} left out"</span>
        }
      </p>
      <Remarks/>
    </div>
    if not problems.is_empty() {
      <ul aria-label="Left out" tabindex="0">
        for problem in problems {
          <li><b>"Line {problem.line.with_commas()}: "</b>{problem.mistake.advice}</li>
        }
      </ul>
    }
  </div>
}

view Remarks() {
  (copies, lookalikes) = (editor.reading.copies, editor.lookalikes)

  if copies > 0 {
    <p class="remark">
      "{copies.with_noun("copy", "copies")} skipped, so that each game counts once."
    </p>
  }
  if lookalikes > 0 {
    (games, verb) =
      (lookalikes.with_noun("game", "games"), if lookalikes == 1 { "is" } else { "are" })
    has_dated_lines =
      editor.reading.games.any(game => game.date is not none and game.occasion is none)
    which = if has_dated_lines { "" } else { " with no full date" }
    <p class="remark">"{games}{which} {verb} like an earlier game, and {verb} counted."</p>
  }
  if editor.variants.size > 1 {
    counts =
      editor.variants.map(variant => "{variant.name} ({variant.games.with_noun("game", "games")})")
    <p class="remark">"The PGN games mix variants: {counts.join(", ")}."</p>
  }
}
