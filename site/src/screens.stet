// What this tab is looking at. It isn't saved, so a reload comes back to the game.

pub type Screen = game | record

pub var shown = Screen.game

pub fn show(screen: Screen) {
  @shown = screen
  Window.scroll("html", 0, 0)
}
