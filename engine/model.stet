// What the package's answers mean, in terms of just what the caller gave. The claims are written in
// these words. None of it runs, and it uses none of the code that it judges.

// What was given to `Region.new`.
pub spec data Input { times: List<List<u16>>, calls: List<u32> }

// The time where there's no route.
const unreached: u16 = 65_535

pub spec fn Input.time(self, post: Int, area: Int) -> u16 {
  (@times.get(post) else []).get(area) else unreached
}
