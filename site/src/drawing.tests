// The model's tests try every face at every pause. These check that the page draws that model.
import test_tabs { BoundingBox, BrowserTab, css, open_tab }
import ./helpers/player { after, corners, open_still_parade, skip_to }
import ./model/eye { Eye }
import ./model/figure { Figure }
import ./model/outline { Point }
import ./model/pose { Pose }
import ./rules/parade { Parade }

with test_tabs

// Matches whatever can hide what's under it, which is all but bare outlines and the faint shading.
const opaque = ":not([fill='none']):not([fill='url(#roundness)'])"

fn draws(tab: BrowserTab, polygon: Str, shape: [Point]) -> Bool {
  drawn = corners(tab, polygon)
  drawn.size == shape.size
    and List.filled_by(shape.size, i => drawn[i] - shape[i]).all(slip => slip.length() < 0.1)
}

fn expect_eye(tab: BrowserTab, group: Str, model: Eye) {
  expect draws(tab, "{group} .lid", model.shell)
  expect draws(tab, "{group} .paint-white", model.opening)
  expect draws(tab, "{group} .iris", model.iris)
  expect draws(tab, "{group} .pupil", model.pupil)
  expect tab.count(css("{group} .pupil ~ {opaque}, {group} > [clip-path] ~ {opaque}")) == 0

  // The lids hide whatever is outside this eye's own opening.
  clip = tab.attribute(css("{group} > [clip-path]"), "clip-path") else ""
  expect draws(tab, "{clip.replace("url(", "").replace(")", "")} > polygon", model.opening)
}

test "each pause draws its own head's eyes, under nothing but its brows, mustache and nose" {
  set_time_limit(120s)
  dealt = Parade(5)
  tab = open_tab("/")
  for round, pause in dealt.pauses {
    skip_to(tab, after(round, seed: 5))
    model = Figure(dealt.heads[round / 4], Pose.at(pause))
    expect_eye(tab, ".stage .far-eye", model.far_eye)
    expect_eye(tab, ".stage .far-eye + .near-eye", model.near_eye)
    expect tab.count(css(".stage .near-eye ~ {opaque}")) == model.front.size
    for i, piece in model.front {
      // Each piece is followed by its shading.
      expect draws(tab, ".stage .near-eye{" + *".repeat(2 * i + 1)}", piece.outline)
    }

    pieces = model.skull + model.back + model.front
    expect tab.count(css(".stage .painted > [class*='paint-']")) == pieces.size
  }
}

fn center(box: BoundingBox) -> Point {
  Point { x: box.x + box.width / 2.0, y: box.y + box.height / 2.0 }
}

// The player's ruler reads attributes, so it wouldn't notice the head or the crowd being moved.
test "on the screen, every spectator shows, and both eyes point at the watched one's face" {
  set_time_limit(120s)
  (width, height) = each((1280, 800), (390, 700))
  tab = open_still_parade(width, height)
  for _ in 0..24 {
    stage = tab.bounding_box(css(".stage"))
    faces = tab.bounding_boxes(css(".spectator .skin[r='32']"))
    for face in faces {
      expect stage.x <= face.x and face.x + face.width <= stage.x + stage.width
      expect stage.y <= face.y and face.y + face.height <= stage.y + stage.height
      expect faces.count(other => other.overlaps(face)) == 1
    }

    met = [".far-eye", ".near-eye"].map(group => {
      from = center(tab.bounding_box(css(".stage {group} .lid")))
      way = center(tab.bounding_box(css(".stage {group} .iris"))) - from
      faces.find_where(face => {
        to = center(face) - from
        (way.x * to.y / way.y - to.x).abs() < face.width / 4.0
      })
    })

    tab.press("1")
    number = tab.texts(css(".spectator.watched"))[0].to_int() else panic("no number")
    expect met.all(place => place == number - 1)
    tab.press("enter")
  }
}
