// What a mold may draw for the ring at each place in its order, and what that means for the bell.
part of molds

spec fn pulls_of(responses: [Response; tone_count], ring: Ring) -> [Pull] {
  responses.map(response => response.pulls[ring])
}

spec fn Mold.allows_pulls(self, place: Int, pulls: [Pull]) -> Bool {
  (every tone in 0..pulls.size {
    pulls[tone] <= if tone == place { 0 } else { @pull }
  }) and pulls.count(pull => pull > 0) + Int(place < tone_count) == @reach + 1
}

spec fn Mold.allows_spare(self, place: Int, spare: Int) -> Bool {
  if place < tone_count { 2 <= spare <= @governing_spare } else { spare <= @minor_spare }
}

spec fn Mold.allows_ring(self, casting: Casting, ring: Ring) -> Bool {
  Tone.all.count(tone => casting.drop(ring, tone) > 0) == @reach + 1 and every tone: Tone {
    ring == casting.governor(tone) or casting.drop(ring, tone) <= @pull
  }
}

proof fn pulls_are_drops(mold: Mold, casting: Casting, place: Size, ring: Ring) {
  require every tone in 0..tone_count {
    (casting.responses[tone].governor == ring) == (tone == place)
  }

  require mold.allows_pulls(place, pulls_of(casting.responses, ring))
  claim mold.allows_ring(casting, ring)
}
