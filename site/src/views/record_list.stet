// The record's parades, with the latest first.
import fields
import extra/data_table { column }
import widgets/dialog
import widgets/toasts
import ../rules/pull { measure }
import ../rules/record { Record }
import ../rules/scores { Score }
import ../rules/verdict { Verdict }
import ../saved
import ../screens
import ./words

data Entry { score: Score, title: Text, found: Text = "", pull: Text, headline: Text = "" }
Entry is fields.Fields

fn entries(record: Record) -> List<Entry> {
  List.filled_by(record.listed.size, i => {
    score = record.listed[i]
    title = "Parade {record.number_at(i)}"
    session = score.open() else return Entry { score, title, pull: "{score.percent}%, not counted" }
    pull = measure(session.answers)
    Entry {
      score,
      title,
      found: "{pull.found} of {pull.picks()}",
      pull: words.pull_and_margin(pull),
      headline: words.headline(Verdict.of(pull)),
    }
  })
}

pub view RecordList(record: Record) {
  live columns = [
    column("title", "Parade", sortable: false, cell_class: "wrap"),
    column("found", "Found", sortable: false),
    column("pull", "Pull", sortable: false),
    column("headline", "Headline", sortable: false),
    data_table.actions_column("Actions", width: 170),
  ]
  live table = data_table.table(entries(record), entry => "{entry.score.seed}", @columns)

  <data_table.Table table={@table} label="Parade by parade">
    view cell(entry, field) {
      match field {
        "actions" => <Actions entry={entry}/>
        "title" => <span>"{entry.title} " <NotSaved seed={entry.score.seed}/></span>
        else => "{@table.cell_text(entry, field)}"
      }
    }
  </data_table.Table>
}

pub view NotSaved(seed: Int) {
  if saved.unsaved_seeds.has(seed) { <span class="badge warning">"Not saved"</span> }
}

view Actions(entry: Entry) {
  <div class="buttons">
    if entry.score.open() is some(session) {
      <button
        aria-label="Open {entry.title}"
        on.click={screens.show(:opened(entry.title, session))}
      >
        "Open"
      </button>
    }
    <button aria-label="Forget {entry.title}" on.click={await forget(entry)}>"Forget"</button>
  </div>
}

fn forget(take entry: Entry) {
  is_sure = await dialog.confirm(
    "Forget this parade?",
    detail: "{entry.title} ({entry.pull}) will leave your record for good.",
    accept: "Forget it",
    decline: "Keep it",
    is_destructive: true,
  )
  if is_sure and not saved.forget(entry.score.seed) {
    toasts.show("That parade wasn’t forgotten, since this browser wouldn’t save.", kind: :error)
  }
}
