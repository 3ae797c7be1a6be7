// The chart's figures as a table, from which any pause can be replayed.
import fields
import extra/data_table { column }
import widgets/dialog
import ../model/pose { Pose }
import ../rules/flag { Flag }
import ../rules/parade { pause_count }
import ../rules/session { Session }
import ./mayor
import ./overhead
import ./words

data Entry { number: Int, mayor: Text, turn: Int, miss: Int, flag: Text }
Entry is fields.Fields

fn entries(session: Session) -> List<Entry> {
  List.filled_by(session.answers.size, round => {
    answer = session.answers[round]
    Entry {
      number: round + 1,
      mayor: session.parade.head_at(round).mayor.title,
      turn: answer.pause.turn,
      miss: answer.miss(),
      flag: Flag.of(answer).title,
    }
  })
}

pub view Logbook(session: Session) {
  var replayed: Int? = none
  live columns = [
    column("number", "Pause"),
    column("mayor", "Head", cell_class: "wrap"),
    column("turn", "His nose"),
    column("miss", "Your miss"),
    column("flag", "Result", cell_class: "wrap"),
  ]

  // The table's one page has room for all the pauses, and its columns fit themselves to the window.
  live table = data_table.table(entries(session), entry => "{entry.number}", @columns)

  <data_table.Table table={@table} label="Pause by pause" cards={false} class="logbook">
    view cell(entry, field) {
      match field {
        "number" => <button class="link" on.click={@replayed = entry.number - 1}>
          "Replay {entry.number}"
        </button>
        "turn" => "{words.angle(entry.turn)}"
        "miss" => "{words.angle(entry.miss)}"
        else => "{@table.cell_text(entry, field)}"
      }
    }
  </data_table.Table>
  if @replayed is some(round) {
    <ReplayDialog
      session={session}
      round={round}
      on.move={@replayed = value}
      on.close={@replayed = none}
    />
  }
}

// The replay that opens from a result, which steps from pause to pause.
view ReplayDialog(session: Session, round: Int, on.move: Int, on.close) {
  live answer = session.answers[round]
  live head = session.parade.head_at(round)

  <dialog.Dialog class="replay-dialog" aria-label="Pause {round + 1}" on.close={on.close()}>
    // A dialog opens scrolled to the control that has the focus, so that has to be at the top.
    <div class="top" on.keydown.enter={if event.repeat { event.prevent_default() }}>
      <span class="eyebrow" aria-live="polite">"Pause {round + 1} of {pause_count}"</span>
      <div class="steps">
        <Step label="Previous" to={round - 1} on.move={on.move(value)}/>
        <Step label="Next" to={round + 1} on.move={on.move(value)}/>
        <Step label="Its twin" to={session.parade.twin_of(round)} on.move={on.move(value)}/>
      </div>
      <button type="button" on.click={on.close()} autofocus>"Close"</button>
    </div>
    <div aria-live="polite">
      <h2>{words.outcome(round, @answer)}</h2>
      <p class="explanation">{words.explanation(@answer)}</p>
    </div>
    <div class="pictures" key={round}>
      <mayor.Portrait head={@head} pose={Pose.at(@answer.pause)}/>
      <overhead.RevealedPlan
        round={round}
        answer={@answer}
        head={@head}
        pose={Pose.at(@answer.pause)}
      />
    </div>
  </dialog.Dialog>
}

// At either end this is only marked as disabled, since a disabled button would drop the focus.
view Step(label: Str, to: Int, on.move: Int) {
  live can_move = 0 <= to < pause_count

  <button type="button" aria-disabled={not @can_move} on.click={if @can_move { on.move(to) }}>
    {label}
  </button>
}
