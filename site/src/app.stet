import locale
import time
import ./rules/document { Document }
import ./rules/example
import ./sheet/printed { PrintedSheets }

var today = locale.local_date(Clock.now()) else time.date(Clock.now())

view Page() {
  <main><PrintedSheets document={Document(example.draft, @today)} number={none}/></main>
}
