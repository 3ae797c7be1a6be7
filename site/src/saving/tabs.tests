// Two tabs finish, forget and reload at random as storage fills and empties, against a plain model.
import random
import test_tabs { BrowserTab, css, open_tab }
import ../helpers/player { click_if_there, play_another }
import ../helpers/readings { rows }

with test_tabs

type Step = finish | forget | forget_all | reload | fill_or_empty

const steps: List<Step> = List.filled(6, Step.finish)
  + List.filled(3, Step.fill_or_empty)
  + [:forget, :forget, :forget_all, :reload]

// A parade is known by its row in the list. Every list has the latest first.
data Model { saved: List<Text> = [], unsaved: List<List<Text>> = [[], []], is_full: Bool = false }

fn six_of(parades: [Text]) -> List<Text> { parades[..min(parades.size, 6)] }

fn Model.listed(self, tab: Int) -> List<Text> { six_of(@unsaved[tab] + @saved) }

fn Model.save(edit self, tab: Int) {
  if @is_full { return }
  @saved = @listed(tab)
  @unsaved[tab].clear()
}

fn Model.finish(edit self, tab: Int, row: Text) {
  @unsaved[tab] = six_of([row] + @unsaved[tab])
  @save(tab)
}

// While it's full, a test's storage lets a key be removed, and refuses even a shorter list.
fn Model.forget(edit self, tab: Int, index: Int) {
  if index < @unsaved[tab].size {
    _ = @unsaved[tab].remove(index)
  } else if not @is_full or @saved.size == 1 {
    _ = @saved.remove(index - @unsaved[tab].size)
  }

  @save(tab)
}

// This leaves the tab on its record, if it has one.
fn expect_list(tab: BrowserTab, listed: [Text], unsaved: Int) {
  click_if_there(tab, "Your record")
  expect rows(tab) == listed
  expect tab.texts(css(".record tbody tr")).map(row => row.contains("Not saved"))
    == List.filled_by(listed.size, i => i < unsaved)
}

test "each tab lists what's saved, under its own unsaved parades, and saves those when it can" {
  set_time_limit(480s)
  var rng = random.new(each(1..=4)), model = Model {}
  tabs = [open_tab("/"), open_tab("/")]
  for tab in tabs { tab.set_frame_rate(1) }
  for _ in 0..30 {
    which = rng.below(2)
    (tab, count) = (tabs[which], model.listed(which).size)
    match steps[rng.below(steps.size)] {
      :finish => {
        click_if_there(tab, "Back")
        model.finish(which, play_another(tab, () => rng.below(5) + 1))
        expect tab.is_visible("Not saved") == model.is_full
      }
      :forget if count > 0 => {
        index = rng.below(count)
        for button in ["Forget Parade {count - index}", "Forget it"] { tab.click(button) }
        model.forget(which, index)
      }
      :forget_all if count > 0 => {
        for button in ["Forget all", "Forget them"] { tab.click(button) }
        model.saved.clear()
        model.unsaved[which].clear()
      }
      :reload => {
        tab.reload()
        model.unsaved[which].clear()
      }
      :fill_or_empty => {
        model.is_full = not model.is_full
        for one in tabs { one.set_storage_full(model.is_full) }
      }
      else => continue
    }

    for i, one in tabs { expect_list(one, model.listed(i), model.unsaved[i].size) }
  }
}
