// The spectators. They have their backs to the player, and turn round when they're singled out.
import ../model/townsfolk { Person, Spectator, crowd_at }
import ../rules/levels { Level }
import ../rules/session { Answer }

pub view Crowd(round: Int, level: Level, answer: Answer?, can_pick: Bool, on.pick: Int) {
  for spectator in crowd_at(round, level) {
    place = spectator.place
    <g
      class="spectator looks-{(place * 2 + round + 5) % 5}"
      class.watched={answer?.pause.watched == place}
      class.picked={answer?.picked == place}
      transform="translate({spectator.face.x.to_fixed(1)} {spectator.face.y})"
      role="button"
      aria-label="{place + 1}, {spectator.person.name}"
      aria-disabled={not can_pick}
      tabindex={if can_pick { 0 } else { none }}
      on.click={on.pick(place)}
      on.keydown.enter.prevent={if not event.repeat { on.pick(place) }}
      on.keydown.space.prevent={if not event.repeat { on.pick(place) }}
    >
      <rect class="reach" x="-52" y="-95" width="104" height="250" rx="30"/>
      <Body person={spectator.person} number={place + 1}/>
    </g>
  }
}

view Body(person: Person, number: Int) {
  <g class="body">
    <g class="arms">
      <path fill={person.coat} d="M-42 70 L-60 -6 l17 -4 L-22 50 M42 70 L60 -6 l-17 -4 L22 50"/>
      <circle class="skin" cx="-53" cy="-14" r="11"/>
      <circle class="skin" cx="53" cy="-14" r="11"/>
    </g>
    <path fill={person.coat} d="M-46 190 V72 Q-46 28 0 28 T46 72 V190Z"/>
    <circle class="skin" cx="-32" cy="4" r="7"/>
    <circle class="skin" cx="32" cy="4" r="7"/>
    <circle class="skin" r="32"/>
    <path class="hair" d="M-28 15 A32 32 0 1 1 28 15 L20 28 14 19 7 31 0 21 -7 31 -14 19 -20 28Z"/>
    <g class="face">
      <path class="eyes" d="M-11 -1 v2 M11 -1 v2"/>
      <path class="smile" d="M-12 12 a12 11 0 0 0 24 0Z"/>
      <circle class="gasp" cy="17" r="4"/>
    </g>
    <path fill={person.hat_color} d={person.hat}/>
    <path fill={person.coat} d={person.trim}/>
    <circle class="bib" cy="86" r="25"/>
    <text y="97">"{number}"</text>
  </g>
}
