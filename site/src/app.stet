import widgets/dialog
import widgets/toasts
import ./editor
import ./views/games_dialog { GamesDialog }
import ./views/masthead { Masthead }
import ./views/narrower { Narrower }
import ./views/nautilus { Nautilus }
import ./views/legend { Legend }
import ./views/lists { Lists }
import ./views/summary { Summary }
import ./views/side_picker { SidePicker }
import ./views/trail { Trail }

fn offer_pasted_games(event: TextEvent) {
  if editor.is_open or event.in_text_field { return }

  // Otherwise the browser would paste it again, into the field that's about to have the focus.
  event.prevent_default()
  editor.open_with(event.text)
}

view Page() {
  <div class="page dark" on.paste={offer_pasted_games(event)}>
    <Masthead/>
    <main class="stage">
      <Trail/>
      <Nautilus/>
      <Legend/>
    </main>
    <aside class="panel" aria-label="Details">
      <SidePicker/>
      <Narrower/>
      <Summary/>
      <Lists/>
    </aside>
    if editor.is_open { <GamesDialog/> }
    <dialog.ConfirmDialog/>
    <toasts.ToastList/>
  </div>
}
