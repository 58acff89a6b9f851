// The tower's five molds, and how a bell is cast in one.
import json { Json }
import random
import ./casting { Casting, Pull, Response, Ring, Spare, ring_count }
import ./tones { Tone, tone_count }

part proofs/molds

// How many cents a tone may be out, either way, and still be sweet.
pub type Tolerance = Int where 1 <= it <= 10

// Each bell is larger than the last and harder to tune. It has less tolerance, its rings pull on
// more tones (`reach`) and pull harder, and there's more metal on its governing and minor rings.
pub table Mold | label: Str | note: Str | hertz: F64 | tolerance: Tolerance | reach: Size
    | pull: Pull | governing_spare: Spare | minor_spare: Spare {
  wren    | "Wren"    | "B"     | 493.88 | 10 | 1 | 4  | 3 | 1
  robin   | "Robin"   | "A"     | 440.0  | 8  | 2 | 6  | 4 | 2
  curlew  | "Curlew"  | "G"     | 392.0  | 6  | 2 | 8  | 4 | 2
  heron   | "Heron"   | "D"     | 293.66 | 5  | 2 | 10 | 4 | 3
  bittern | "Bittern" | "low G" | 196.0  | 4  | 3 | 12 | 5 | 3
}

pub Mold is Json

claim every i in 1..Mold.all.size { is_harder(Mold.all[i], Mold.all[i - 1]) }

spec fn is_harder(mold: Mold, easier: Mold) -> Bool {
  mold.tolerance < easier.tolerance
    and mold.pull > easier.pull
    and mold.reach >= easier.reach
    and mold.governing_spare >= easier.governing_spare
    and mold.minor_spare >= easier.minor_spare
}

// Decides how a tuned bell responds to its rings, and then adds metal to each of them.
pub fn Mold.cast(self, seed: Int) -> Casting {
  // No ring governs two tones.
  claim every tone: Tone {
    every other: Tone {
      other == tone or result.governor(other) != result.governor(tone)
    }
  }

  // Every ring moves the same number of tones, so that number doesn't give a governor away.
  claim every ring in 0..ring_count {
    Tone.all.count(tone => result.drop(ring, tone) > 0) == @reach + 1
  }

  claim every ring in 0..ring_count {
    every tone: Tone {
      ring == result.governor(tone) or result.drop(ring, tone) <= @pull
    }
  }

  // A governor has metal to lose even after its trial cut.
  claim every tone: Tone { 2 <= result.spare[result.governor(tone)] <= @governing_spare }
  claim every ring in 0..ring_count {
    result.spare[ring] <= @minor_spare or any tone: Tone { result.governor(tone) == ring }
  }

  var rng = random.stream(seed, Int(self))

  // The first five rings in this order govern the five tones, and the rest are minor rings.
  order = shuffled_rings(edit rng)

  var responses = [Response { governor: 0, lead: 14, pulls: [0; ring_count] }; tone_count]
  for tone in 0..tone_count {
    invariant every done in 0..tone { responses[done].governor == order[done] }

    responses[tone].governor = order[tone]
    responses[tone].lead = rng.between(14, 22)
  }

  var spare: [Spare; ring_count] = [1; ring_count]
  for place, ring in order {
    invariant every done in 0..place { @allows_pulls(done, pulls_of(responses, order[done])) }
    invariant every done in 0..place { @allows_spare(done, spare[order[done]]) }

    set_pulls(edit responses, ring, @draw_pulls(edit rng, place))
    spare[ring] = if place < tone_count {
      rng.between(2, @governing_spare)
    } else {
      rng.between(1, @minor_spare)
    }
  }

  made = Casting { spare, responses }
  prove every place in 0..ring_count { @allows_ring(made, order[place]) } by {
    pulls_are_drops(self, made, place, order[place])
  }

  made
}

fn shuffled_rings(edit rng: random.Rng) -> [Ring; ring_count] {
  claim every later in 0..ring_count {
    every earlier in 0..later { result[earlier] != result[later] }
  }

  claim every ring in 0..ring_count {
    any place in 0..ring_count { result[place] == ring }
  }

  var order: [Ring; ring_count] = [0, 1, 2, 3, 4, 5, 6, 7]
  rng.shuffle(edit order)
  order
}

// How hard the ring at this place in the order pulls on each tone that it doesn't govern.
fn Mold.draw_pulls(self, edit rng: random.Rng, place: Size) -> [Pull; tone_count] {
  claim @allows_pulls(place, result)

  // A minor ring pulls on one more tone, so that every ring moves the same number of them.
  others = [0, 1, 2, 3, 4].filter(tone => tone != place)
  pulled = rng.sample(others, if place < tone_count { @reach } else { @reach + 1 })
  var pulls: [Pull; tone_count] = [0; tone_count]
  for done, tone in pulled {
    invariant every other in 0..tone_count {
      pulls[other] <= @pull and (pulls[other] > 0) == pulled[..done].has(other)
    }

    invariant pulls.count(pull => pull > 0) == done

    pulls[tone] = rng.between(1, @pull)
  }

  pulls
}

fn set_pulls(edit responses: [Response; tone_count], ring: Ring, pulls: [Pull; tone_count]) {
  claim every tone in 0..tone_count { responses[tone].governor == old responses[tone].governor }
  claim every other: Ring {
    pulls_of(responses, other) == if other == ring { pulls } else { pulls_of(old responses, other) }
  }

  for tone, pull in pulls { responses[tone].pulls[ring] = pull }
}
