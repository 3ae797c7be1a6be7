import ./game
import ./views/mayor
import ./views/stage { Stage }

view Page() {
  <main class="light">
    <mayor.Lighting/>
    <Stage/>
    <button on.click={game.start()}>"Start the parade"</button>
  </main>
}
