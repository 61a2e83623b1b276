import random
import ./reels { Length }

test "nobody is in one frame twice, and everybody is in some frame" (seed: u16, length: Length) {
  var rng = random.new(seed)
  reel = Reel { length, number: 1 }
  proposal = propose(edit rng, reel) else return
  for who in reel.family() {
    frames = proposal.appearances.filter(it => it.who == who).map(it => it.frame)
    expect frames.size >= 1 and Set.of(frames).size == frames.size
  }
}

test "no frame has the whole family" (seed: u16) {
  var rng = random.new(seed)
  proposal = propose(edit rng, Reel { length: :short, number: 1 }) else return
  for frame in 0..3 {
    expect proposal.appearances.count(it => it.frame == frame) < 6
  }
}

test "nobody stands in the same place twice" (seed: u16) {
  var rng = random.new(seed)
  proposal = propose(edit rng, Reel { length: :short, number: 1 }) else return
  for a in proposal.appearances {
    for b in proposal.appearances.filter(it => it.who == a.who and it.frame != a.frame) {
      expect a.mark.spot.distance_to(b.mark.spot) > 100.0
    }
  }
}
