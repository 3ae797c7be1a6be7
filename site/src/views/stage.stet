// The street as the player sees it, from behind the crowd.
import ../game
import ./crowd { Crowd }
import ./mayor
import ./street

pub view Stage() {
  <svg
    class="stage"
    viewBox="-510 -390 1020 880"
    preserveAspectRatio="xMidYMax meet"
    role="group"
    aria-label="The parade"
  >
    <street.Backdrop travel={0.0}/>
    <street.Cart travel={0.0}/>
    <mayor.Face head={game.session.head()} pose={game.pose}/>
    <Crowd
      round={game.session.round}
      level={game.session.pause().level}
      answer={game.session.answer()}
      can_pick={game.session.phase == :asking}
      on.pick={game.pick(value)}
    />
  </svg>
}
