// The street as the player sees it, from behind the crowd.
import ../model/pose { Pose }
import ../rules/heads { Head }
import ./mayor
import ./street

pub view Stage(head: Head, pose: Pose) {
  <svg
    class="stage"
    viewBox="-510 -390 1020 880"
    preserveAspectRatio="xMidYMax meet"
    role="group"
    aria-label="The parade"
  >
    <street.Backdrop travel={0.0}/>
    <street.Cart travel={0.0}/>
    <mayor.Face head={head} pose={pose}/>
  </svg>
}
