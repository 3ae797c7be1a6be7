// The record's parades, with the latest first.
import fields
import extra/data_table { column }
import ../rules/pull
import ../rules/record { Record }
import ./words

data Entry { seed: Int, title: Text, found: Text = "", pull: Text, headline: Text = "" }
Entry is fields.Fields

fn entries(record: Record) -> List<Entry> {
  List.filled_by(record.listed.size, i => {
    score = record.listed[i]
    (seed, title) = (score.seed, "Parade {record.number_at(i)}")
    session = score.open() else return Entry { seed, title, pull: "{score.percent}%, not counted" }
    fit = pull.measure(session.answers)
    Entry {
      seed,
      title,
      found: "{fit.found} of {fit.picks()}",
      pull: words.pull_and_margin(fit),
      headline: words.headline(fit.verdict()),
    }
  })
}

pub view RecordList(record: Record) {
  live columns = [
    column("title", "Parade", sortable: false),
    column("found", "Found", sortable: false),
    column("pull", "Pull", sortable: false),
    column("headline", "Headline", sortable: false),
  ]
  live table = data_table.table(entries(record), entry => "{entry.seed}", @columns)

  <data_table.Table table={@table} label="Parade by parade"/>
}
