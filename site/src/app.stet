import ./model/pose { Pose }
import ./rules/parade { Parade }
import ./views/mayor
import ./views/stage { Stage }

const sample = Parade(3)

view Page() {
  <main class="light">
    <mayor.Lighting/>
    <Stage head={sample.heads[0]} pose={Pose.at(sample.pauses[0])}/>
  </main>
}
