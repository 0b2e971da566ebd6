// What a first visit has to try.
import ./hunt { Hunt }

const hunt_file: Str = embed "sample_hunt.json"

pub fn sample_hunt() -> Hunt {
  Hunt.from_file(hunt_file) catch _ { panic("the sample hunt is well formed") }
}
