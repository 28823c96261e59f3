// How one droplet has ended in the storms that it was tried in.
import ./speck { Speck }

// Oldest first.
pub type Tries { pub readonly ends: List<Speck> = [] }
  // Each is finished, and no storm is there twice.
  claim every at, speck in @ends {
    speck.fate is not none and every earlier in 0..at { @ends[earlier].storm != speck.storm }
  }

pub fn Tries.new() -> Tries { Tries {} }

// A try that's under way is left out, and a storm that's already there keeps its place.
pub fn Tries.add(edit self, speck: Speck) {
  spec is_new = speck.fate is not none and every end in old @ends { end.storm != speck.storm }
  claim identical(@ends, if is_new { old @ends + [speck] } else { old @ends })

  if speck.fate is none or @ends.any(end => end.storm == speck.storm) { return }
  @ends.push(speck)
}
