import ./model/pose { Pose }
import ./rules/parade { Parade }
import ./views/mayor

const sample = Parade(3)

view Page() {
  <main class="light">
    <mayor.Lighting/>
    for i, head in sample.heads key i {
      <svg viewBox="-300 -380 600 620" width="380" role="img" aria-label={head.mayor.title}>
        <mayor.Face head={head} pose={Pose.at(sample.pauses[i * 4])}/>
      </svg>
    }
  </main>
}
