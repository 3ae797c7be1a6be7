// What this tab is looking at. It isn't saved, so a reload comes back to the game.
import ./rules/session { Session }

// An opened parade is a copy, so that it stays open and keeps its name, whatever another tab
// forgets.
pub type Screen = game | record | opened(name: Text, session: Session)

pub var shown = Screen.game

pub fn show(screen: Screen) {
  @shown = screen
  Window.scroll("html", 0, 0)
}
