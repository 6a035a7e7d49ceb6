// Your games while you're changing them. What's typed outlasts a dialog that's closed by accident.
import router
import extra/code_view { CodeField, Mark }
import widgets/toasts
import ./journey
import ./library
import ./notation/reading { Problem, read_games }
import ./rules/copies { count_lookalikes }
import ./rules/variants { variants_of }
import ./saving

const example = "Ada vs Ben: e4 e5 Nf3 Nc6 1-0\nBen vs Ada: d4 d5 c4 draw"

pub var is_open = false
pub var text = ""
var began_as = ""

pub live reading = read_games(@text)
pub live lookalikes = count_lookalikes(@reading.games)
pub live variants = variants_of(@reading.games)

// An empty text can be saved too, which is how you remove your games.
pub live can_save = if @text.is_blank() {
  library.has_own_games
} else {
  not @reading.games.is_empty()
}

task ask_before_losing_games {
  run while @text != @began_as or saving.has_unsaved_games

  await router.ask_before_leaving("Leave, and lose the games that aren't saved?")
}

pub fn open() {
  if @text == @began_as { start_over() }
  @is_open = true
}

// Games that are pasted anywhere on the page are offered for adding.
pub fn open_with(pasted: Str) {
  if pasted.is_blank() { return }
  open()
  append(pasted)
}

pub fn close() { @is_open = false }

pub fn discard() {
  start_over()
  close()
}

fn start_over() {
  @began_as = saving.begin_edit()
  @text = @began_as
}

// The blank line keeps an unfinished PGN game from running into what's added.
fn append(added: Str) {
  more = added.replace("\r\n", "\n").replace("\r", "\n")
  @text = if @text.is_blank() { more } else { "{@text.trim()}\n\n{more}" }
}

pub action add_file(file: File) {
  queue if running

  if await Files.read_text(file) is some(contents) {
    append(contents)
  } else {
    toasts.show("{Files.name(file)} couldn't be read as UTF-8 text.", kind: :error)
  }
}

pub action save() {
  skip if running

  if not await saving.may_replace_games() { return }
  (before, after) = (copy saving.own_text, copy @text)
  library.hold_side()
  library.replace_own_games(after)
  journey.go_to([])
  @began_as = after
  close()
  if not after.starts_with(before.trim()) { offer_undo(before, after) }
}

action offer_undo(before: Text, after: Text) {
  overlap if running

  news = if after.is_blank() { "Your games were removed." } else { "Your games were changed." }
  if not await toasts.show_with_button(news, "Undo") { return }
  if saving.own_text != after {
    toasts.show("That can't be undone, since your games have changed again.", kind: :warning)
  } else if await saving.may_replace_games() {
    library.replace_own_games(before)
  }
}

// The field is here because only this file can change the text.
pub view Field(...textarea) {
  live marks = marks_in(@text, @reading.problems)

  <CodeField
    aria-label="Games"
    placeholder={example}
    autofocus
    value={edit @text}
    marks={@marks}
    ...
  />
}

fn marks_in(text: Str, problems: [Problem]) -> List<Mark> {
  lines = text.lines()
  problems.map(problem => Mark { line: problem.line, start: 0, end: lines[problem.line - 1].size })
}
