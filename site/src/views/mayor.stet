// Draws the mayor. His colors are in mayor.css.
import ../model/eye { Eye }
import ../model/figure { Figure, Piece }
import ../model/newsprint
import ../model/outline { to_svg }
import ../model/pose { Pose }
import ../rules/heads { Head }

// The page draws this once, for all of its heads. The light comes from straight above, since a
// light to one side would be a second thing that pulls the eye.
pub view Lighting() {
  <svg class="lighting" aria-hidden="true">
    <radialGradient id="roundness" cx="0.5" cy="0.3" r="0.75">
      <stop offset="0" stop-color="#fff" stop-opacity="0.3"/>
      <stop offset="0.5" stop-color="#fff" stop-opacity="0"/>
      <stop offset="0.62" stop-color="#3a1030" stop-opacity="0"/>
      <stop offset="1" stop-color="#3a1030" stop-opacity="0.24"/>
    </radialGradient>
  </svg>
}

pub view Face(head: Head, pose: Pose) {
  live shapes = Figure(head, pose)

  <g class="painted mayor-{head.mayor.name}">
    <Pieces pieces={@shapes.skull}/>
    for i, strip in newsprint.strips(pose) key i {
      <polygon class="strip" points={to_svg(strip.edge)}/>
      <path class="print" d={strip.lines.map(line => "M{to_svg(line)}").join(" ")}/>
    }
    <Pieces pieces={@shapes.back}/>
    <g class="far-eye"><Eyeball eye={@shapes.far_eye}/></g>
    <g class="near-eye"><Eyeball eye={@shapes.near_eye}/></g>
    <Pieces pieces={@shapes.front}/>
  </g>
}

pub view Portrait(head: Head, pose: Pose) {
  <svg viewBox="-290 -385 580 645" role="img" aria-label={head.mayor.title}>
    <Face head={head} pose={pose}/>
  </svg>
}

pub view Scalp(head: Head, pose: Pose) {
  <g class="painted scalp mayor-{head.mayor.name}">
    <Pieces pieces={figure.from_above(head, pose)}/>
  </g>
}

view Pieces(pieces: [Piece]) {
  for i, piece in pieces key i {
    points = to_svg(piece.outline)
    <polygon class="paint-{piece.paint.name}" points={points}/>
    <polygon fill="url(#roundness)" stroke="none" points={points}/>
  }
}

view Eyeball(eye: Eye) {
  // Several heads can be on the page, and each eye needs its own clipping path.
  var id = Random.below(1 << 48)
  live opening = to_svg(eye.opening)

  <clipPath id="opening-{@id}"><polygon points={@opening}/></clipPath>
  <polygon class="lid" points={to_svg(eye.shell)}/>
  <g clip-path="url(#opening-{@id})">
    <polygon class="paint-white" points={@opening}/>
    <polygon class="iris" points={to_svg(eye.iris)}/>
    <polygon class="pupil" points={to_svg(eye.pupil)}/>
  </g>
  <polygon fill="none" points={@opening}/>
  <polygon fill="url(#roundness)" opacity="0.6" points={to_svg(eye.shell)}/>
}
