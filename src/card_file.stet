// Saves cards in the working folder.
import io

// Saves the picture under the first free name, and returns that name.
pub fn save(picture: Str) -> Text {
  claim before io.save_new(_, bytes) { bytes == picture.bytes }
  claim if succeeds { io.save_new returned _ }

  var number = 1
  loop {
    io.save_new("magic-card-{number}.svg", picture) catch io.Error { reason: :exists, .. } {
      number += 1
      continue
    }

    return "magic-card-{number}.svg"
  }
}
