// Finds the signs that a pair is wrong, that a clock was reset, or that a zone may be wrong.
import ./alignment { Pair }
import ./clock { Anchor }
import ./order { Placed }
import ./shoot { Shoot }
import ./times

// Two photographers never press at quite the same instant.
const pair_slack_ms = 5000

// One part in this many is 17 seconds a day, which is far more than a quartz clock drifts.
const drift_ratio = 5000

// Over a long season that allowance would grow to hide summer time, so it stops at half an hour.
const max_allowed_ms = 1_800_000

// A sentence for each sign.
pub fn about_pairs(whole: Shoot) -> List<Text> {
  // Each pair whose pictures don't get the same time is reported.
  claim every pair in whole.pairs {
    shoot.have_one_time(whole.clocks, whole.moves, pair) or result.has(set_aside(whole, pair))
  }

  var found =
    whole.clocks.set_aside.sorted_by(pair => pair.line).map(pair => set_aside(whole, pair))
  for at, setting in whole.clocks.settings {
    invariant every pair in whole.clocks.set_aside { found.has(set_aside(whole, pair)) }

    camera = whole.catalog.cameras[whole.catalog.stretches.all[at].camera]
    anchors = setting.fitted.anchors.map(anchor => Anchor {
      ..anchor,
      truth: anchor.truth + whole.moves[at],
    })

    for next in 1..anchors.size {
      if jump(anchors[next - 1], anchors[next]) is some(text) {
        found.push("{camera.name}'s {text}")
      }
    }
  }

  found
}

fn set_aside(whole: Shoot, pair: Pair) -> Text {
  apart = (whole.true_time(pair.first) - whole.true_time(pair.second)).abs()
  "The pair on line {pair.line} contradicts the others, so it isn't used. Its pictures end up {times.length(apart)} apart."
}

fn jump(from: Anchor, to: Anchor) -> Text? {
  change = to.correction() - from.correction()
  allowed = min(pair_slack_ms + (to.own - from.own) / drift_ratio, max_allowed_ms)
  if change.abs() <= allowed { return none }

  period = "{times.date(from.truth)} {times.of_day(from.truth)} and {times.date(to.truth)} {times.of_day(to.truth)}"
  "correction changes by {times.shift(change)} between {period}. A pair is wrong, or a clock was reset and needs a pair on each side of that."
}

// A sentence for each clock that was moved, and each time that one seems to have been set back.
pub fn about_changes(whole: Shoot) -> List<Text> {
  catalog = whole.catalog
  var found = List<Text>()
  for at, stretch in catalog.stretches.all {
    if stretch.clock != at or whole.moves[at] == 0 { continue }
    camera = catalog.cameras[stretch.camera].name
    found.push(
      "{camera}'s stretch from {catalog.path_of(stretch.first_picture)} was moved by {times.shift(whole.moves[at])}, to keep the stretches in order."
    )
  }

  for setback in catalog.setbacks {
    (before, after) = (catalog.path_of(setback.before), catalog.path_of(setback.after))
    found.push(
      "{catalog.pictures[setback.after].camera}'s clock seems to have been set back between {before} and {after}."
    )
  }

  found
}

// A sentence for each camera that has a guessed zone among these pictures.
pub fn about_zones(whole: Shoot, pictures: [Placed]) -> List<Text> {
  pictures
    .filter(placed => whole.catalog.guessed.has(placed.picture))
    .group_by(placed => placed.shot.camera)
    .map((camera, guessed) => {
      count = guessed.size.with_noun("picture", "pictures")
      they = if guessed.size == 1 { "it" } else { "they" }
      "The zone of {count} from {whole.catalog.cameras[camera].title()} is a guess, so {they} may be hours out."
    })
}
