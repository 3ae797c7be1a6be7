import widgets/dialog
import widgets/shortcuts { Command }
import widgets/toasts
import widgets/tooltips
import ./game
import ./saved
import ./screens
import ./views/masthead { Masthead }
import ./views/mayor
import ./views/panel { Panel }
import ./views/record { YourRecord }
import ./views/results { OpenedResults, OwnResults }
import ./views/stage { Stage }

// Nothing is forgotten without a yes.
claim before saved.forget(_) { dialog.confirm returned true }
claim before saved.forget_all() { dialog.confirm returned true }

const number_keys: List<shortcuts.Keys> = ["1", "2", "3", "4", "5", "6", "7", "8", "9"]

const picks = List.filled_by(number_keys.size, place => {
  Command { id: place, label: "Pick spectator {place + 1}", keys: number_keys[place] }
})

var listener = shortcuts.Listener()

fn press(event: KeyEvent) {
  // A held Enter or Space would otherwise go on to press the next button, and skip the replay. At
  // the chart and the record, Space is left to scroll.
  if event.repeat {
    if event.key == "Enter" { event.prevent_default() }
    is_in_the_street = screens.shown is :game and game.session.phase != :finished
    if event.key == " " and is_in_the_street { event.prevent_default() }
    return
  }

  if event.key == "Enter" and event.target_is_self { game.move_on() }
  if @listener.press(event, picks) is some(place) { game.pick(place) }
}

view Page() {
  <main class="light" on.keydown={press(event)}>
    <mayor.Lighting/>
    <Masthead/>
    match screens.shown {
      :record => <YourRecord/>
      :opened(name, session) => <OpenedResults name={name} session={session}/>
      :game if game.session.phase == :finished => <OwnResults/>
      :game => <div class="theater">
        <Stage/>
        <Panel/>
      </div>
    }
    <dialog.ConfirmDialog/>
    <toasts.ToastList/>
    <tooltips.Tooltips/>
  </main>
}
