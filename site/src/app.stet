import icons { Icon }
import site
import widgets/dialog
import widgets/shortcuts
import widgets/tabs
import widgets/toasts
import widgets/tooltips
import ./screens/invoices { Invoices }
import ./screens/note_workspace { DraftNoteWorkspace, NoteWorkspace }
import ./screens/price_list { PriceList }
import ./screens/workspace { DraftWorkspace, IssuedWorkspace }
import ./sheet/fields
import ./state/archive
import ./state/current { Screen }
import ./state/editor { Direction }
import ./state/saved

// No handler, action or task changes or loses an issued invoice or note, since these are the page's
// only ways to write to storage. `archive.change` keeps every one, and the others write under other
// keys.
claim never uses Storage.set except [
  archive.change,
  saved.change_desk,
  saved.has_room_for,
  current.choose,
]

const config = site.Config { base: "./" }

live is_drafting = current.screen == :sheet and current.typed is not none

view Page() {
  var listener = shortcuts.Listener()
  live commands = [
    shortcuts.Command { id: Direction.back, label: "Undo", keys: "mod+z" },
    shortcuts.Command { id: Direction.forward, label: "Redo", keys: "mod+shift+z" },
    shortcuts.Command { id: Direction.forward, label: "Redo", keys: "mod+y" },
  ]

  // A field isn't left these keys. The browser's own Undo knows only what was typed, so it would
  // pass over a paste or a pick, and erase what came before.
  fn press(key: KeyEvent) {
    anywhere = KeyEvent { ..key, in_text_field: false }
    if @is_drafting and @listener.press(anywhere, @commands) is some(way) { fields.step(way) }
  }

  <div class="app" on.keydown={press(event)}>
    <TopBar/>
    <main>
      if saved.is_damaged {
        <p class="alert danger" role="alert">
          "Some of what this browser had saved can’t be read. Check your last invoice number before you issue another."
        </p>
      }
      <tabs.Panel id="screens">
        match current.screen {
          :sheet => <OpenInvoice key={current.id}/>
          :invoices => <Invoices/>
          :prices => <PriceList/>
        }
      </tabs.Panel>
    </main>
    <dialog.ConfirmDialog/>
    <toasts.ToastList/>
    <tooltips.Tooltips/>
  </div>
}

view TopBar() {
  <header class="top-bar">
    <h1>"Invoice " <i>"on the Page"</i></h1>
    <tabs.Tabs
      id="screens"
      aria-label="Screens"
      items={Screen.all}
      selected={current.screen}
      on.select={current.show(value)}
    >
      view label(screen) { {screen.label} }
    </tabs.Tabs>
    <div class="actions">
      if @is_drafting { <UndoButtons/> }
      <button on.click={current.start_blank()}><Icon name={icons.plus}/>"New invoice"</button>
    </div>
  </header>
}

view UndoButtons() {
  <button
    class="ghost icon"
    aria-label="Undo"
    data-tip="Undo"
    disabled={not editor.can_undo}
    on.click={editor.step(:back)}
  >
    <Icon name={icons.undo_2}/>
  </button>
  <button
    class="ghost icon"
    aria-label="Redo"
    data-tip="Redo"
    disabled={not editor.can_redo}
    on.click={editor.step(:forward)}
  >
    <Icon name={icons.redo_2}/>
  </button>
}

view OpenInvoice() {
  if current.draft is some(document) {
    <DraftWorkspace document={document}/>
  } else if current.issued is some(entry) {
    if current.credit_note is some(given) {
      <NoteWorkspace key={given.number} given={given} original={entry}/>
    } else if current.is_crediting {
      <DraftNoteWorkspace original={entry}/>
    } else {
      <IssuedWorkspace entry={entry}/>
    }
  } else {
    <div class="empty">
      <p>"Your desk is clear."</p>
      <button class="primary" on.click={current.start_blank()}>"Start an invoice"</button>
    </div>
  }
}
