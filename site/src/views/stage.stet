// The street as the player sees it, from behind the crowd. The camera keeps up with the mayor, so
// it's the street that slides by.
import ../game
import ../model/eye { Eye, sides }
import ../model/pose { Pose }
import ../rules/heads { Head }
import ./crowd { Crowd }
import ./mayor
import ./street

// The distance between one crowd and the next, which is enough to take either out of the picture.
const stride = 1600.0

live ahead = game.way_to_go * stride
live travel = F64(game.session.round + 1) * stride - @ahead

pub view Stage() {
  live session = game.session

  <svg
    class="stage"
    viewBox="-510 -390 1020 880"
    preserveAspectRatio="xMidYMax meet"
    role="group"
    aria-label="The parade"
  >
    <street.Backdrop travel={@travel}/>
    if game.is_changing_heads {
      <Effigy
        head={@session.parade.head_at(@session.round - 1)}
        pose={game.departure}
        x={stride - @ahead}
      />
    }
    <Effigy
      head={@session.head()}
      pose={game.pose}
      x={if game.is_changing_heads { -@ahead } else { 0.0 }}
    />
    if @session.phase is :waiting | :marching { <CrowdBehind/> }
    // The beams would spoil the illusion, so they go once the player turns the head.
    if @session.phase == :revealed and game.tried_turn is none { <Beams/> }
    if @session.phase != :waiting { <CrowdAhead/> }
  </svg>
}

view Effigy(head: Head, pose: Pose, x: F64) {
  <g transform="translate({x} 0)">
    <street.Cart travel={@travel}/>
    <mayor.Face head={head} pose={pose}/>
  </g>
}

view Beams() {
  for i, side in sides key i {
    (from, to) = Eye(game.session.head(), game.pose, side).sight_line(clearance: 150.0)
    <line class="beam" x1={from.x} y1={from.y} x2={to.x} y2={to.y}/>
    <line class="beam core" x1={from.x} y1={from.y} x2={to.x} y2={to.y}/>
  }
}

// The crowd that he's leaving. Before the first round, it's the one that sees him off.
view CrowdBehind() {
  live answer = game.session.answers.last()

  <g transform="translate({@ahead - stride} 0)" aria-hidden="true">
    <Crowd
      round={game.session.round - 1}
      level={@answer?.pause.level else :lane}
      answer={@answer}
      can_pick={false}
    />
  </g>
}

view CrowdAhead() {
  <g transform="translate({@ahead} 0)">
    <Crowd
      key={game.session.round}
      round={game.session.round}
      level={game.session.pause().level}
      answer={game.session.answer()}
      can_pick={game.session.phase == :asking}
      on.pick={game.pick(value)}
    />
  </g>
}
