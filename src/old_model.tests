// A plain version of the old module's labeling, written from legacy/capture.h and NOTES.md. It
// reads the log's words itself, so it also checks what Replay passes on to the C.

// `shows` is the same for a shot and all of its retakes, and for the pickups of one page.
pub data OldShot { image: Text, shows: Text, leaf: Int, letter: Text, is_replaced: Bool = false }

pub fn OldShot.label(self) -> Text { "{@leaf}{@letter}" }

pub fn old_shots(log: [Text]) -> List<OldShot> {
  var shots = List<OldShot>(), fronts = 0, backs = 0, count_down_from: Int? = none
  for line in log {
    words = line.words().list()
    match words {
      ["turn"] => count_down_from = fronts
      ["leaves", count] => if count_down_from is not none { count_down_from = count.to_int() }
      ["mark" | "missing" | "reject" | "amend" | "keep", ..] | ["skip", _, _] => {}
      ["retake", image, ..] if shown_by(words, shots) == shots.last()?.shows => {
        latest = shots.size - 1
        shots.push(OldShot { ..shots[latest], image })
        shots[latest].is_replaced = true
      }
      else => {
        (leaf, letter) = if count_down_from is some(last) {
          backs += 1
          (last + 1 - backs, "v")
        } else {
          fronts += 1
          (fronts, "r")
        }

        if words is [_, image, ..] {
          shots.push(OldShot { image, shows: shown_by(words, shots), leaf, letter })
        }
      }
    }
  }

  shots
}

fn shown_by(words: [Str], shots: [OldShot]) -> Text {
  match words {
    ["retake", _] => shots[shots.size - 1].shows
    ["retake", _, "of", earlier] =>
      shots.first_where(shot => shot.image == earlier)?.shows else panic("it was shot earlier")
    ["pickup", _, label] => "page {label}"
    else => words[1]
  }
}

// The rows of the old reading order, with single spaces.
pub fn old_order(shots: [OldShot]) -> List<Text> {
  current = shots.filter(shot => not shot.is_replaced)
  Set.of(current.map(shot => shot.leaf)).keys().sorted().map(leaf => {
    "{leaf} {images_of("{leaf}r", current)} {images_of("{leaf}v", current)}"
  })
}

fn images_of(label: Str, shots: [OldShot]) -> Text {
  images = shots.filter(shot => shot.label() == label).map(shot => shot.image)
  if images.is_empty() { "-" } else { images.join(", ") }
}
