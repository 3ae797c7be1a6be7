// Plots how far each pick missed against how far the head was turned.
import ../rules/flag { Flag }
import ../rules/pull { Pull }
import ../rules/session { Answer }
import ./words

// The plot is centered on the origin, and reaches this many degrees of turn to each side.
const reach = 28
const half_width = 252.0
const half_height = 168.0

fn x_of(turn: Int) -> F64 { F64(turn) / F64(reach) * half_width }

// `range` is how many degrees of miss the plot has room for on each side.
fn y_of(miss: F64, range: Int) -> F64 { -miss / F64(range) * half_height }

fn range_for(answers: [Answer], pull: Pull) -> Int {
  widest_miss = answers.map(answer => answer.miss().abs()).max() else 0
  widest_band = pull.drift.abs() + (pull.slope().abs() + pull.margin) * F64(reach)
  max(max(widest_miss, widest_band.ceil().to_int_clamped()), 1).ceil_div(12) * 12
}

// The bow tie of lines whose slopes are within the margin of error.
fn band(pull: Pull, range: Int) -> Text {
  corners = [(-reach, 1.0), (reach, 1.0), (reach, -1.0), (-reach, -1.0)]
  corners
    .map(((turn, sign)) => {
      "{x_of(turn)},{y_of(pull.miss_at(turn) + sign * pull.margin * F64(turn), range)}"
    })
    .join(" ")
}

pub view Chart(answers: [Answer], pull: Pull) {
  live range = range_for(answers, pull)
  live nose_reach = min(reach, @range)

  <figure class="plot chart">
    <svg
      viewBox="-350 -205 615 435"
      role="img"
      aria-label="Your misses against his head turns. The line through them has a slope of {pull.percent()}%."
    >
      <Axes range={@range}/>
      <polygon class="band" points={band(pull, @range)}/>
      <line
        class="all-nose"
        x1={x_of(-@nose_reach)}
        y1={y_of(F64(-@nose_reach), @range)}
        x2={x_of(@nose_reach)}
        y2={y_of(F64(@nose_reach), @range)}
      />
      <line
        class="pull-line"
        x1={-half_width}
        y1={y_of(pull.miss_at(-reach), @range)}
        x2={half_width}
        y2={y_of(pull.miss_at(reach), @range)}
      />
      for round, answer in answers key round {
        // Each turn comes once in each level, so nudging by level keeps the dots apart.
        nudge = F64(Int(answer.pause.level) - 1) * 11.0
        <circle
          id="dot-{round + 1}"
          class="dot flag-{Flag.of(answer).name}"
          cx={x_of(answer.pause.turn) + nudge}
          cy={y_of(F64(answer.miss()), @range)}
          r="6.5"
        />
      }
    </svg>
    <figcaption>
      for flag in Flag.all {
        <span class="key-dot flag-{flag.name}">
          "{flag.title}: {answers.count(answer => Flag.of(answer) == flag)}"
        </span>
      }
      <span class="key-pull">"Your pull, and its margin"</span>
      <span class="key-nose">"Following only the nose"</span>
    </figcaption>
  </figure>
}

view Axes(range: Int) {
  <text class="title" x={-half_width - 90.0} y={-half_height - 20.0} text-anchor="start">
    "Where your pick missed"
  </text>
  for step in -2..=2 {
    miss = step * range / 2
    <g class="y-tick" transform="translate({-half_width} {y_of(F64(miss), range)})">
      <line class="rule" class.zero={step == 0} x2={2.0 * half_width}/>
      <text x="-8" y="5" text-anchor="end">{words.angle(miss)}</text>
    </g>
  }
  <line class="rule zero" y1={-half_height} y2={half_height}/>
  for turn in [-20, -10, 0, 10, 20] {
    <g class="x-tick" transform="translate({x_of(turn)} {half_height})">
      <line class="rule zero" y2="6"/>
      <text y="25" text-anchor="middle">{words.angle(turn)}</text>
    </g>
  }
  <text class="title" y={half_height + 53.0} text-anchor="middle">"Where his nose pointed"</text>
}
