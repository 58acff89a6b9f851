// The founder cast the bell, so she knows its rings, and can say how to get the best from it.
import ./bell { Bell, after_cut }
import ./casting { Depth, Depths, Ring, max_depth, ring_count }
import ./tones { Tone, tone_count }

part proofs/founder

// The first two are for a bell that isn't sweet, and the rest for one that is.
pub type Advice = cut(Ring) | hopeless | refine(Ring) | only_sweet | dead_true

// The ring that she says to cut.
pub fn Advice.ring(self) -> Ring? {
  match self {
    :cut(ring) | :refine(ring) => ring
    :hopeless | :only_sweet | :dead_true => none
  }
}

const rings: [Ring; ring_count] = [0, 1, 2, 3, 4, 5, 6, 7]

type Chord = [Int; tone_count]

// How far from true she's willing to leave a tone. That's 0 if she can get it, or else the mold's
// tolerance.
type Margin = Int where 0 <= it <= 10

// What one cut from a ring does, and how many more it can take.
type Reserve { drops: Chord, cuts_left: Depth }
  claim every tone in 0..tone_count { 0 <= @drops[tone] <= 22 }

pub fn advise(bell: Bell) -> Advice {
  // She always has an answer.
  claim terminates
  claim never panics except ["deep recursion"]

  claim (result is :refine(_) | :only_sweet | :dead_true) == bell.is_sweet()
  claim (result == :dead_true) == bell.is_true()
  claim bell.is_hung or (result == :only_sweet) == (bell.is_sweet() and not bell.can_end_within(0))
  claim bell.is_hung or (result == :hopeless) == not bell.can_end_within(bell.mold.tolerance)

  // Her cut never costs a star that could still have been won.
  claim if not bell.is_hung and result is :cut(ring) | :refine(ring) {
    bell.can_cut(ring)
      and after_cut(bell, ring).can_end_within(bell.mold.tolerance)
      and if bell.can_end_within(0) { after_cut(bell, ring).can_end_within(0) }
  }

  if bell.is_true() { return :dead_true }
  if bell.is_sweet() { return :refine(next_cut(bell, 0) else return :only_sweet) }

  // A route that's only sweet may take metal that a true one needs, so it's the second choice.
  :cut(next_cut(bell, 0) else next_cut(bell, bell.mold.tolerance) else return :hopeless)
}

// The bell once the player has taken each cut that she names. The page never calls this.
pub fn after_following(first: Bell) -> Bell {
  require not first.is_hung

  // Trusting her loses no star that was in reach when she was first asked.
  claim terminates
  claim if first.can_end_within(0) { result.is_true() }
  claim if first.can_end_within(first.mold.tolerance) { result.is_sweet() }

  var bell = first
  while advise(bell).ring() is some(ring) {
    invariant not bell.is_hung and bell.mold == first.mold
    invariant if first.can_end_within(0) { bell.can_end_within(0) }
    invariant if first.can_end_within(first.mold.tolerance) {
      bell.can_end_within(bell.mold.tolerance)
    }

    decreases ring_count * max_depth - bell.cut_count()

    bell = after_cut(bell, ring)
  }

  bell
}

// A cut on the way to bringing every tone within the margin, if there's a way.
fn next_cut(bell: Bell, margin: Margin) -> Ring? {
  proved require margin <= bell.mold.tolerance and not bell.ends_within(bell.depths, margin)

  route = try route_within(bell, margin)
  deepest = rings.max_by(ring => route[ring]) else panic("a bell has rings")
  proof deepest_cut_keeps_the_goal(bell, route, deepest, margin)
  deepest
}

fn route_within(bell: Bell, margin: Margin) -> List<Int>? {
  claim if result is some(route) { route.size == ring_count }
  claim if not bell.is_hung and result is some(route) { leads_within(bell, route, margin) }
  claim if not bell.is_hung and result is none { not bell.can_end_within(margin) }

  reserves = rings.map(ring => reserve(bell, ring))
  proof routes_are_cuts(bell, chord(bell), reserves, margin)
  find_route(chord(bell), reserves, margin)
}

fn chord(bell: Bell) -> Chord {
  claim every tone: Tone { result[Int(tone)] == bell.cents(tone) }

  var cents = [0; tone_count]
  for tone in Tone.all { cents[Int(tone)] = bell.cents(tone) }
  cents
}

fn minus(take cents: Chord, drops: Chord, times: Int = 1) -> Chord {
  // These limits are loose, and only rule out an overflow.
  proved require 0 <= times <= max_depth
  proved require every tone in 0..tone_count {
    cents[tone].abs() < 10_000 and drops[tone].abs() < 10_000
  }

  claim every tone in 0..tone_count { result[tone] == (old cents)[tone] - times * drops[tone] }

  for tone, drop in drops { cents[tone] -= times * drop }
  cents
}

fn reserve(bell: Bell, ring: Ring) -> Reserve {
  claim is_reserve_of(result, bell, ring)

  imagined = after_cut(bell, ring)
  Reserve { drops: minus(chord(bell), chord(imagined)), cuts_left: max_depth - bell.depths[ring] }
}

// How many cuts from each of these rings bring every tone within the margin, if any number will.
fn find_route(cents: Chord, reserves: [Reserve], margin: Margin) -> List<Int>? {
  proved require is_possible(cents) and reserves.size <= ring_count
  claim if result is some(route) { is_route(route, cents, reserves, margin) }
  claim if result is none { has_no_route(cents, reserves, margin) }

  if is_out_of_reach(cents, reserves, margin) { return none }
  first = reserves.first() else return List<Int>()
  for cuts in 0..=first.cuts_left {
    invariant needs_at_least(cuts, cents, reserves, margin)

    lowered = minus(cents, first.drops, times: cuts)
    if find_route(lowered, reserves[1..], margin) is some(rest) { return [cuts] + rest }
  }

  none
}

// Whether a tone is flat already, or would still be sharp if each ring took all its safe cuts.
fn is_out_of_reach(cents: Chord, reserves: [Reserve], margin: Margin) -> Bool {
  proved require is_possible(cents) and reserves.size <= ring_count
  claim if result { has_no_route(cents, reserves, margin) }
  claim if reserves.is_empty() and not result { is_route([], cents, reserves, margin) }

  proof no_route_starts_flat(cents, reserves, margin)
  if cents.any(now => now < -margin) { return true }

  var lowest = cents
  for i, ring in reserves {
    // No route's cuts from the rings so far take a tone any lower.
    invariant is_floor(lowest, i, cents, reserves, margin)
    invariant every tone in 0..tone_count {
      cents[tone] >= lowest[tone] >= -margin - i * max_depth * 22
    }

    cuts = ring.safe_cuts(cents, margin)
    spec before = lowest
    lowest = minus(lowest, ring.drops, times: cuts)
    proof floor_sinks(before, lowest, i, cuts, cents, reserves, margin)
  }

  lowest.any(now => now > margin)
}

// The most cuts that this ring alone can take before a tone goes flat. Counting just those, and not
// all that are left, is what keeps the search quick.
fn Reserve.safe_cuts(self, cents: Chord, margin: Margin) -> Int {
  proved require is_possible(cents)
  proved require every tone in 0..tone_count { cents[tone] >= -margin }
  claim 0 <= result <= @cuts_left
  claim every count in 0..=@cuts_left {
    if is_safe(self, count, cents, margin) { count <= result }
  }

  var cuts = @cuts_left
  for tone, drop in @drops {
    if drop > 0 { cuts = min(cuts, (cents[tone] + margin) / drop) }
  }

  cuts
}
