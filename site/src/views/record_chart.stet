// Plots each counted parade's pull and margin, against zero and a band for the combined ones.
import ../rules/pull { Pull, measure }
import ../rules/record { Record }
import ./words

const plot_width = 520.0
const plot_height = 240.0

data Mark { key number: Int, pull: Pull }

// The oldest comes first.
fn marks_for(record: Record) -> List<Mark> {
  var marks = List<Mark>()
  for i, score in reverse record.listed {
    session = score.open() else continue
    marks.push(Mark { number: record.number_at(i), pull: measure(session.answers) })
  }

  marks
}

// The chart goes by the rounded figures, so that it agrees with the headlines.
fn least(pull: Pull) -> Int { pull.percent() - pull.margin_percent() }
fn most(pull: Pull) -> Int { pull.percent() + pull.margin_percent() }

// The axis has a tick every `step` percent, from tick number `bottom` up to `top`.
data Axis { step: Int, bottom: Int, top: Int }

// It has room for every margin, and a little on each side of zero.
fn Axis.new(pulls: [Pull]) -> Axis {
  var low = -1, high = 1
  for pull in pulls { (low, high) = (min(low, least(pull)), max(high, most(pull))) }
  step = (high - low).ceil_div(50) * 10
  Axis { step, bottom: low.floor_div(step), top: high.ceil_div(step) }
}

fn Axis.y_of(self, percent: Int) -> F64 {
  F64(@top * @step - percent) / F64((@top - @bottom) * @step) * plot_height
}

pub view RecordChart(record: Record, combined: Pull) {
  live marks = marks_for(record)
  live axis = Axis(@marks.map(mark => mark.pull) + [combined])
  live percents = @marks.map(mark => "{mark.pull.percent()}%").join(", ")

  <figure class="plot history">
    <svg
      viewBox="-72 -42 605 342"
      role="img"
      aria-label="Your pulls, oldest first: {@percents}. Together, {words.pull_and_margin(combined)}."
    >
      <text class="title" x="-62" y="-22">"Nose pull"</text>
      for tick in @axis.bottom..=@axis.top {
        <g class="y-tick" transform="translate(0 {@axis.y_of(tick * @axis.step)})">
          <line class="rule" class.zero={tick == 0} x2={plot_width}/>
          <text x="-8" y="5" text-anchor="end">"{tick * @axis.step}%"</text>
        </g>
      }
      <Band pull={combined} axis={@axis}/>
      for i, mark in @marks {
        x = (F64(i) + 0.5) / F64(@marks.size) * plot_width
        <g id="parade-{mark.number}" class="mark" transform="translate({x} 0)">
          <line y1={@axis.y_of(least(mark.pull))} y2={@axis.y_of(most(mark.pull))}/>
          <circle cy={@axis.y_of(mark.pull.percent())} r="8"/>
          <text y={plot_height + 25.0} text-anchor="middle">"{mark.number}"</text>
        </g>
      }
      <text class="title" x={plot_width / 2.0} y={plot_height + 52.0} text-anchor="middle">
        "Parade, oldest first"
      </text>
    </svg>
    <figcaption>
      <span class="key-dot">"One parade’s pull and margin"</span>
      <span class="key-band">"All of them together"</span>
    </figcaption>
  </figure>
}

view Band(pull: Pull, axis: Axis) {
  live top = axis.y_of(most(pull))

  <rect class="band" y={@top} width={plot_width} height={axis.y_of(least(pull)) - @top}/>
  <line
    class="pull-line"
    x2={plot_width}
    y1={axis.y_of(pull.percent())}
    y2={axis.y_of(pull.percent())}
  />
}
