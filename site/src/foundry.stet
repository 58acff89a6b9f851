// The work at the lathe: which bell and ring are chosen, the founder's advice, and what's heard.
import storage
import ./bell { Bell }
import ./casting { Ring }
import ./chime
import ./founder { Advice }
import ./molds { Mold }
import ./moves
import ./save
import ./score { Wave }
import ./sound
import ./tones { Tone }

const cutting_time = 450ms

live saved_mold = storage.slot("mold", Mold.wren)

pub live bell = save.tower.bell(@saved_mold.value)
pub var chosen_ring: Ring = 0

// The picture starts its animation again whenever this goes up.
pub var strikes = 0

// Advice is kept with the bell that it was for, and is shown only until that changes. The founder
// pays no heed to the pencil.
var consultation: (Bell, Advice)? = none

pub live advice: Advice? = if @consultation is some((heard, said))
    and heard.is_same_but_for_plan(@bell) {
  said
} else {
  none
}

pub live is_cut_advised = @advice is some(said) and said.ring() is not none

// Puts a bell on a clear lathe, which is stopped, with ring 1 chosen.
pub fn choose_bell(mold: Mold) {
  cut.stop()
  turn_lathe_for_plan.stop()
  @saved_mold.set(mold)
  choose_ring(0)
  @strikes = 0
  moves.forget_overtaking()
}

// If the bell is still on the lathe, this leaves all as it is, including the chosen ring.
pub fn return_to_bell(mold: Mold) {
  if @bell.mold != mold { choose_bell(mold) }
}

pub fn choose_ring(ring: Ring) {
  // The advice makes way for any warning about the other ring.
  if ring != @chosen_ring { @consultation = none }
  @chosen_ring = ring
}

pub fn ask_founder() {
  said = founder.advise(@bell)
  if said.ring() is some(ring) { choose_ring(ring) }
  @consultation = (@bell, said)
}

// The last sound is damped first, since its old pitches would clash with the new ones.
fn listen_to(waves: [Wave]) {
  chime.silence()
  sound.play(waves)
}

pub fn strike() {
  @strikes += 1
  listen_to(score.struck(@bell))
}

pub fn hear_in_tune() { listen_to(score.in_tune(@bell.mold)) }

pub fn hear_plan() { listen_to(score.planned(@bell)) }

pub fn hear_alone(tone: Tone) { listen_to(score.alone(@bell, tone)) }

// Sounds the lathe, and strikes the bell when it stops.
fn turn_lathe() {
  chime.silence()
  sound.scrape(cutting_time)
  await sleep(cutting_time)
  strike()
}

// A double click takes only one cut.
pub action cut(ring: Ring) {
  skip if running for ring

  if moves.apply(@bell, :cut(ring)) { await turn_lathe() }
}

// This is apart from `questions.cut_plan`, so that choosing another bell can stop it.
pub action turn_lathe_for_plan() {
  restart if running

  await turn_lathe()
}
