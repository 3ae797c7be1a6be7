// The six heads again, with how the player did against each.
import ../model/pose { Pose }
import ../rules/parade { pauses_per_head }
import ../rules/session { Session }
import ./mayor
import ./words

pub view Gallery(session: Session) {
  <ul class="gallery">
    for i, head in session.parade.heads key i {
      answers = session.answers[i * pauses_per_head..(i + 1) * pauses_per_head]
      <li>
        <mayor.Portrait head={head} pose={Pose.at(answers[0].pause)}/>
        <h4>{head.mayor.title}</h4>
        <b>"{answers.count(answer => answer.is_right())} of {pauses_per_head} found"</b>
        <small>{words.features(head)}</small>
      </li>
    }
  </ul>
}
