// The street from above, to scale. The player is at the bottom, so left and right stay the same.
import ../model/eye { Eye, sides }
import ../model/pose { Pose }
import ../model/space { curb_z, on_curb }
import ../model/townsfolk { crowd_at }
import ../rules/heads { Head }
import ../rules/levels { Level }
import ../rules/session { Answer }
import ./mayor

// The plan after a pick, with the sight lines and the pick's line. Both kinds of replay draw it.
pub view RevealedPlan(round: Int, answer: Answer, head: Head, pose: Pose) {
  live level = answer.pause.level
  live picked = on_curb(F64(@level.bearing(answer.picked)))
  live label = "From above, his sight lines meet at spectator {answer.pause.watched + 1}. You picked {answer.picked + 1}."

  <Plan round={round} level={@level} answer={answer} label={@label}>
    <line class="pick-line" x2={@picked.x} y2={@picked.z}/>
    <Sighting head={head} pose={pose}/>
  </Plan>
}

// The plan with the mayor covered up, for while the player is still choosing.
pub view CoveredPlan(round: Int, level: Level, on.pick: Int) {
  <Plan
    round={round}
    level={level}
    answer={none}
    label="The crowd from above"
    on.pick={on.pick(value)}
  >
    <circle class="mystery" r="205"/>
    <text class="question" y="80">"?"</text>
    <text class="hint" y="560">"His sight lines will show"</text>
    <text class="hint" y="640">"here, once you’ve picked."</text>
  </Plan>
}

pub view Plan(
  round: Int,
  level: Level,
  answer: Answer?,
  label: Str,
  children: view(),
  on.pick: Int,
) {
  <figure class="overhead">
    <div class="plan plan-{level.name}">
      <svg viewBox="-540 -260 1080 1350" role="img" aria-label={label}>
        <rect class="sidewalk" x="-3000" y={curb_z - 90.0} width="6000" height="1000"/>
        children()
        for spectator in crowd_at(round, level) {
          // The keyboard and screen readers pick from the crowd in the street, and not from here.
          <g
            role="presentation"
            class="marker"
            class.seen={answer?.pause.watched == spectator.place}
            class.chosen={answer?.picked == spectator.place}
            transform="translate({spectator.face.x} {spectator.face.z})"
            on.click={on.pick(spectator.place)}
          >
            <circle r="46"/>
            <text y="21">"{spectator.place + 1}"</text>
          </g>
        }
      </svg>
    </div>
    <figcaption>
      <span class="key-sight">"Sight lines"</span>
      <span class="key-nose">"Nose"</span>
      if answer is not none { <span class="key-pick">"Your pick"</span> }
    </figcaption>
  </figure>
}

pub view Sighting(head: Head, pose: Pose) {
  live nose_end = on_curb(pose.turn) * 0.93

  <line class="nose-line" x2={@nose_end.x} y2={@nose_end.z}/>
  <mayor.Scalp head={head} pose={pose}/>
  for i, side in sides key i {
    (from, to) = Eye(head, pose, side).sight_line(clearance: 70.0)
    <line class="sight-line" x1={from.x} y1={from.z} x2={to.x} y2={to.z} pathLength="1"/>
  }
}
