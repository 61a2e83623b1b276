// The film that's being played.
import ../film { make_film }
import ../reels { Reel }

pub var film = Frozen.of(make_film(Reel { length: :short, number: 1 }))
