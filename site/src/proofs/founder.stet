// Why the founder's search misses no route, and why a route tells what real cuts would do.
part of founder

// No tone is sharper than eight spare steps on every ring would make it, at 22 cents each.
spec fn is_possible(cents: Chord) -> Bool {
  every tone in 0..tone_count { cents[tone] <= ring_count * max_depth * 22 }
}

// How far these cuts from these rings lower a tone.
spec fn fall(reserves: [Reserve], route: [Int], tone: Int) -> Int {
  require 0 <= tone < tone_count

  if reserves.is_empty() or route.is_empty() { return 0 }
  route[0] * reserves[0].drops[tone] + fall(reserves[1..], route[1..], tone)
}

spec fn is_route(route: [Int], cents: Chord, reserves: [Reserve], margin: Int) -> Bool {
  route.size == reserves.size
    and (every i in 0..route.size { 0 <= route[i] <= reserves[i].cuts_left })
    and (every tone in 0..tone_count {
      -margin <= cents[tone] - fall(reserves, route, tone) <= margin
    })
}

spec fn has_no_route(cents: Chord, reserves: [Reserve], margin: Int) -> Bool {
  every route: List<Int> { not is_route(route, cents, reserves, margin) }
}

// Every route takes at least this many cuts from the first ring.
spec fn needs_at_least(cuts: Int, cents: Chord, reserves: [Reserve], margin: Int) -> Bool {
  every route: List<Int> {
    if is_route(route, cents, reserves, margin) { route[0] >= cuts }
  }
}

spec fn is_lowered(lowered: Chord, cents: Chord, ring: Reserve, cuts: Int) -> Bool {
  every tone in 0..tone_count { lowered[tone] == cents[tone] - cuts * ring.drops[tone] }
}

proof fn no_ring_falls_further(reserves: [Reserve], route: [Int], tone: Int) {
  require 0 <= tone < tone_count and route.size == reserves.size
  require every i in 0..route.size { route[i] >= 0 }
  claim fall(reserves, route, tone) >= 0
  claim every i in 0..route.size {
    route[i] * reserves[i].drops[tone] <= fall(reserves, route, tone)
  }

  if route.size > 0 { no_ring_falls_further(reserves[1..], route[1..], tone) }
}

proof fn no_route_starts_flat(cents: Chord, reserves: [Reserve], margin: Int) {
  claim every route: List<Int> {
    every tone in 0..tone_count {
      if is_route(route, cents, reserves, margin) { cents[tone] >= -margin }
    }
  }
}

spec fn is_safe(ring: Reserve, cuts: Int, cents: Chord, margin: Int) -> Bool {
  every tone in 0..tone_count { cuts * ring.drops[tone] <= cents[tone] + margin }
}

// Starting from `lowest`, no route leaves a tone sharp, even without its first `done` rings.
spec fn is_floor(lowest: Chord, done: Int, cents: Chord, reserves: [Reserve], margin: Int) -> Bool {
  every route: List<Int> {
    every tone in 0..tone_count {
      if is_route(route, cents, reserves, margin) {
        lowest[tone] - fall(reserves[done..], route[done..], tone) <= margin
      }
    }
  }
}

proof fn floor_sinks(
  before: Chord,
  after: Chord,
  i: Int,
  cuts: Int,
  cents: Chord,
  reserves: [Reserve],
  margin: Int,
) {
  require 0 <= i < reserves.size and is_lowered(after, before, reserves[i], cuts)
  require is_floor(before, i, cents, reserves, margin)
  require every count in 0..=reserves[i].cuts_left {
    if is_safe(reserves[i], count, cents, margin) { count <= cuts }
  }

  claim is_floor(after, i + 1, cents, reserves, margin)

  prove every route: List<Int> {
    every tone in 0..tone_count {
      if is_route(route, cents, reserves, margin) {
        after[tone] - fall(reserves[i + 1..], route[i + 1..], tone) <= margin
      }
    }
  } by {
    prove every other in 0..tone_count {
      route[i] * reserves[i].drops[other] <= cents[other] + margin
    } by {
      no_ring_falls_further(reserves, route, other)
    }

    prove is_safe(reserves[i], route[i], cents, margin)
  }
}

spec fn is_reserve_of(found: Reserve, bell: Bell, ring: Ring) -> Bool {
  found.cuts_left == max_depth - bell.depths[ring]
    and if bell.can_cut(ring) {
      every tone: Tone { found.drops[Int(tone)] == bell.drop(ring, tone) }
    }
}

spec fn describes(bell: Bell, cents: Chord, reserves: [Reserve]) -> Bool {
  reserves.size == ring_count
    and (every ring in 0..ring_count { is_reserve_of(reserves[ring], bell, ring) })
    and (every tone: Tone { cents[Int(tone)] == bell.cents(tone) })
}

spec fn leads_to(bell: Bell, route: [Int], depths: Depths) -> Bool {
  route.size == ring_count
    and every ring in 0..ring_count { depths[ring] == bell.depths[ring] + route[ring] }
}

spec fn leads_within(bell: Bell, route: [Int], margin: Int) -> Bool {
  any depths: Depths {
    leads_to(bell, route, depths) and bell.ends_within(depths, margin)
  }
}

proof fn a_route_is_its_cuts(
  bell: Bell,
  route: [Int],
  depths: Depths,
  cents: Chord,
  reserves: [Reserve],
  margin: Int,
) {
  require not bell.is_hung and describes(bell, cents, reserves) and leads_to(bell, route, depths)
  require every ring in 0..ring_count { route[ring] >= 0 }
  claim is_route(route, cents, reserves, margin) == bell.ends_within(depths, margin)

  prove every tone: Tone {
    bell.cents_at(depths, tone) == cents[Int(tone)] - fall(reserves, route, Int(tone))
  } by {
    falls_agree(bell, route, depths, cents, reserves, tone, 0)
    cuts_add_up(bell, depths, tone)
  }
}

// How far a tone falls as the rings from `first` on are cut to these depths.
spec fn fall_to(bell: Bell, depths: Depths, tone: Tone, first: Size) -> Int {
  decreases ring_count - first

  if first >= ring_count { return 0 }
  (depths[first] - bell.depths[first]) * bell.drop(first, tone)
    + fall_to(bell, depths, tone, first + 1)
}

proof fn cuts_add_up(bell: Bell, depths: Depths, tone: Tone) {
  claim bell.cents_at(depths, tone) == bell.cents(tone) - fall_to(bell, depths, tone, 0)
}

proof fn falls_agree(
  bell: Bell,
  route: [Int],
  depths: Depths,
  cents: Chord,
  reserves: [Reserve],
  tone: Tone,
  first: Int,
) {
  require not bell.is_hung and describes(bell, cents, reserves) and leads_to(bell, route, depths)
  require 0 <= first <= ring_count and every ring in 0..ring_count { route[ring] >= 0 }
  claim fall(reserves[first..], route[first..], Int(tone)) == fall_to(bell, depths, tone, first)

  if first < ring_count {
    falls_agree(bell, route, depths, cents, reserves, tone, first + 1)
  }
}

proof fn routes_are_cuts(bell: Bell, cents: Chord, reserves: [Reserve], margin: Int) {
  require describes(bell, cents, reserves)
  claim every route: List<Int> {
    if not bell.is_hung and is_route(route, cents, reserves, margin) {
      leads_within(bell, route, margin)
    }
  } by {
    a_route_is_its_cuts(bell, route, depths_after(bell, route), cents, reserves, margin)
  }

  claim every depths: Depths {
    if not bell.is_hung and bell.ends_within(depths, margin) {
      not has_no_route(cents, reserves, margin)
    }
  } by {
    a_route_is_its_cuts(bell, route_to(bell, depths), depths, cents, reserves, margin)
  }
}

fn depths_after(bell: Bell, route: [Int]) -> Depths {
  require route.size == ring_count
  require every ring in 0..ring_count { 0 <= route[ring] <= max_depth - bell.depths[ring] }
  claim leads_to(bell, route, result)

  var depths = bell.depths
  for ring in 0..ring_count { depths[ring] += route[ring] }
  depths
}

fn route_to(bell: Bell, depths: Depths) -> List<Int> {
  claim leads_to(bell, result, depths)

  List.filled_by(ring_count, ring => depths[ring] - bell.depths[ring])
}

// A bell that isn't yet within the margin needs some cut, so the route's deepest is a real one.
proof fn deepest_cut_keeps_the_goal(bell: Bell, route: [Int], deepest: Ring, margin: Int) {
  require not bell.ends_within(bell.depths, margin) and margin <= bell.mold.tolerance
  require route.size == ring_count and every ring in 0..ring_count { route[ring] <= route[deepest] }
  claim every depths: Depths {
    if not bell.is_hung and leads_to(bell, route, depths) and bell.ends_within(depths, margin) {
      bell.can_cut(deepest)
        and bell.can_end_within(bell.mold.tolerance)
        and after_cut(bell, deepest).can_end_within(margin)
        and after_cut(bell, deepest).can_end_within(bell.mold.tolerance)
    }
  }
}
