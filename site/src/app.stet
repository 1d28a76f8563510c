import site
import widgets/toasts
import widgets/tooltips
import ./state/current
import ./state/saved
import ./workspace { DraftWorkspace, IssuedWorkspace }

const config = site.Config { base: "./" }

view Page() {
  <div class="app">
    <main>
      if saved.is_damaged {
        <p class="alert danger" role="alert">
          "Some of what this browser had saved can’t be read. Check your last invoice number before you issue another."
        </p>
      }
      <OpenInvoice key={current.id}/>
    </main>
    <toasts.ToastList/>
    <tooltips.Tooltips/>
  </div>
}

view OpenInvoice() {
  if current.draft is some(document) {
    <DraftWorkspace document={document}/>
  } else if current.issued is some(entry) {
    <IssuedWorkspace entry={entry}/>
  }
}
