// Saves everything to a file, and takes one back in.
import icons { Icon }
import json
import uploads
import widgets/toasts
import ../rules/backup { Backup, Outcome }
import ../state/archive { NotSaved }
import ../state/calendar
import ../state/saved

pub view Backups() {
  <footer class="row">
    <p class="muted">"All of this is kept only in this browser."</p>
    <button class="end" on.click={download()}>
      <Icon name={icons.download}/>"Download a backup"
    </button>
    <uploads.FileButton
      accept=".json"
      multiple={false}
      on.files={for file in value { restore(file) }}
    >
      <Icon name={icons.upload}/>"Restore a backup"
    </uploads.FileButton>
  </footer>
}

fn download() {
  text = json.encode(saved.everything())
  Files.download(Files.from_bytes("invoices-{calendar.today}.json", "application/json", text))
}

action restore(file: File) {
  queue if running

  text = await Files.read_text(file) else ""
  whole = json.try_decode<Backup>(text)
  found = whole else backup.salvage(text) else return refuse("That file can’t be read as a backup.")

  outcome = saved.restore(found) catch NotSaved(_) {
    return refuse("This browser has no room for the backup.")
  }

  report(outcome, whole is not none)
}

fn report(outcome: Outcome, is_whole: Bool) {
  left_out = outcome.invoices_left_out + outcome.notes_left_out
  if is_whole and left_out.is_empty() {
    toasts.show("Restored what this browser was missing.", kind: :success)
  }

  if not is_whole {
    warn("Some of that file can’t be read as a backup, and was left out.")
  }

  if not left_out.is_empty() {
    numbers = left_out.join(", ")
    subject = if outcome.notes_left_out.is_empty() {
      "an issued invoice"
    } else {
      "a number, an invoice or its credit notes"
    }

    reason = "Where the two disagree about {subject}, this browser’s stays."
    warn("Restored the backup, apart from {numbers}. {reason} So keep the file.")
  }

  if outcome.has_kept_both {
    toasts.show("Where a draft differed, both versions were kept.", duration: 10s)
  }
}

// This stays until she dismisses it.
fn warn(text: Str) { toasts.show(text, kind: :warning, duration: 0s) }

fn refuse(reason: Str) {
  toasts.show("{reason} Nothing was changed.", kind: :error, duration: 10s)
}
