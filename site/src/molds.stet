// The tower's five molds, and how a bell is cast in one.
import json { Json }
import random
import ./casting { Casting, Pull, Response, Ring, Spare, ring_count }
import ./tones { tone_count }

// How many cents a tone may be out, either way, and still be sweet.
pub type Tolerance = Int where 1 <= it <= 10

// Each bell is larger than the last and harder to tune. It has less tolerance, its rings pull on
// more tones (`reach`) and pull harder, and there's more metal on its governing and minor rings.
pub table Mold | label: Str | note: Str | hertz: F64 | tolerance: Tolerance | reach: Size
    | pull: Pull | governing_spare: Spare | minor_spare: Spare {
  wren    | "Wren"    | "B"     | 493.88 | 10 | 1 | 4  | 3 | 1
  robin   | "Robin"   | "A"     | 440.0  | 8  | 2 | 6  | 4 | 2
  curlew  | "Curlew"  | "G"     | 392.0  | 6  | 2 | 8  | 4 | 2
  heron   | "Heron"   | "D"     | 293.66 | 5  | 2 | 10 | 4 | 3
  bittern | "Bittern" | "low G" | 196.0  | 4  | 3 | 12 | 5 | 3
}

pub Mold is Json

// Decides how a tuned bell responds to its rings, and then adds metal to each of them.
pub fn Mold.cast(self, seed: Int) -> Casting {
  var rng = random.stream(seed, Int(self))

  // The first five rings in this order govern the five tones, and the rest are minor rings.
  var order: [Ring; ring_count] = [0, 1, 2, 3, 4, 5, 6, 7]
  rng.shuffle(edit order)

  var responses = [Response { governor: 0, lead: 14, pulls: [0; ring_count] }; tone_count]
  for tone in 0..tone_count {
    responses[tone].governor = order[tone]
    responses[tone].lead = rng.between(14, 22)
  }

  var spare: [Spare; ring_count] = [1; ring_count]
  for place, ring in order {
    governs = place < tone_count

    // A minor ring pulls on one more tone, so that every ring moves the same number of them.
    others = [0, 1, 2, 3, 4].filter(tone => tone != place)
    for tone in rng.sample(others, if governs { @reach } else { @reach + 1 }) {
      responses[tone].pulls[ring] = rng.between(1, @pull)
    }

    spare[ring] = if governs {
      rng.between(2, @governing_spare)
    } else {
      rng.between(1, @minor_spare)
    }
  }

  Casting { spare, responses }
}
