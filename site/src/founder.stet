// The founder cast the bell, so she knows its rings, and can say if a sweet chord is still in it.
import ./bell { Bell }
import ./casting { Ring, max_depth, ring_count }
import ./tones { Tone, tone_count }

pub type Advice = stop | cut(Ring) | hopeless

type Chord = [Int; tone_count]

// What one cut from a ring does, and how many more it can take.
data Reserve { drops: Chord, cuts_left: Int }

pub fn advise(bell: Bell) -> Advice {
  if bell.is_sweet() { return :stop }

  reserves = List.filled_by(ring_count, ring => reserve(bell, ring))

  // A route that's only sweet may take metal that a true one needs, so it's the second choice.
  route = find_route(chord(bell), reserves, 0)
    else find_route(chord(bell), reserves, bell.mold.tolerance)
    else return :hopeless
  deepest = List.filled_by(ring_count, ring => ring).max_by(ring => route[ring])
  :cut(deepest else panic("a bell has rings"))
}

fn chord(bell: Bell) -> Chord {
  var cents = [0; tone_count]
  for tone in Tone.all { cents[Int(tone)] = bell.cents(tone) }
  cents
}

fn minus(take cents: Chord, drops: Chord) -> Chord {
  for tone, drop in drops { cents[tone] -= drop }
  cents
}

fn reserve(bell: Bell, ring: Ring) -> Reserve {
  var imagined = copy bell
  _ = imagined.cut(ring)
  Reserve { drops: minus(chord(bell), chord(imagined)), cuts_left: max_depth - bell.depths[ring] }
}

// How many cuts from each of these rings bring every tone within the tolerance, if any number will.
fn find_route(take cents: Chord, reserves: [Reserve], tolerance: Int) -> List<Int>? {
  if is_out_of_reach(cents, reserves, tolerance) { return none }
  first = reserves.first() else return List<Int>()
  for cuts in 0..=first.cuts_left {
    if find_route(cents, reserves[1..], tolerance) is some(rest) { return [cuts] + rest }
    cents = minus(cents, first.drops)
  }

  none
}

// Whether a tone is flat already, or would still be sharp if each ring took all its safe cuts.
fn is_out_of_reach(cents: Chord, reserves: [Reserve], tolerance: Int) -> Bool {
  if cents.any(now => now < -tolerance) { return true }

  var lowest = cents
  for ring in reserves {
    cuts = ring.safe_cuts(cents, tolerance)
    for tone, drop in ring.drops { lowest[tone] -= cuts * drop }
  }

  lowest.any(now => now > tolerance)
}

// The most cuts that this ring alone can take before a tone goes flat. Counting just those, and not
// all that are left, is what keeps the search quick.
fn Reserve.safe_cuts(self, cents: Chord, tolerance: Int) -> Int {
  var cuts = @cuts_left
  for tone, drop in @drops {
    if drop > 0 { cuts = min(cuts, (cents[tone] + tolerance) / drop) }
  }

  cuts
}
