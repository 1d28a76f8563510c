import site
import widgets/toasts
import widgets/tooltips
import ./state/current
import ./workspace { DraftWorkspace }

const config = site.Config { base: "./" }

view Page() {
  <div class="app">
    <main>
      if current.draft is some(document) {
        <DraftWorkspace key={document.invoice.id} document={document}/>
      }
    </main>
    <toasts.ToastList/>
    <tooltips.Tooltips/>
  </div>
}
