// The sentences that the page builds about a bell.
import ./bell { Bell }
import ./casting { Ring }
import ./founder { Advice }
import ./outcome { outcome }
import ./stage { Stage, is_known_to_go_flat, stage, tones_at_risk }
import ./tones { Tone }

// Joins words as in "hum, prime and quint".
fn listed(words: [Text]) -> Text {
  if words.size < 2 { return words.join("") }
  "{words[..words.size - 1].join(", ")} and {words[words.size - 1]}"
}

pub fn unfinished_work(bell: Bell) -> Text {
  sour = Tone.all.count(tone => bell.tuning(tone) != :sweet)
  unnamed = bell.unnamed_count()
  var faults = List<Text>()
  if sour > 0 { faults.push("{sour.with_noun("tone", "tones")} out of tune") }
  if unnamed > 0 { faults.push("{unnamed.with_noun("ring", "rings")} unnamed") }

  var words = ""
  if not faults.is_empty() { words.add("It has {listed(faults)}. ") }
  if bell.has_plan() {
    cuts = bell.pencilled_count().with_noun("pencilled cut", "pencilled cuts")
    words.add("Its {cuts} won't be taken. ")
  }

  "{words}Once it's hung, the cuts and the names are final."
}

pub fn plan_result(bell: Bell) -> Text {
  match outcome(bell) {
    :flat(tones) => "This plan would leave the {names(tones)} flat for good."
    :sharp(tones) => "This plan would leave the {names(tones)} sharp."
    :dead_true => "This plan would ring dead true."
    :sweet => "This plan would ring sweet."
  }
}

// What's said beside the Cut button. The founder's advice takes the place of the usual guidance.
pub fn remarks(bell: Bell, chosen: Ring, advice: Advice?) -> Text {
  // Whatever else is said, there's a warning of any cut that the notebook shows would spoil the
  // bell.
  spec is_spoiled = any tone: Tone { bell.tuning(tone) == :flat }
  claim if not is_spoiled and (any tone: Tone { is_known_to_go_flat(bell, chosen, tone) }) {
    result.ends_with(warning(chosen, tones_at_risk(bell, chosen)))
  }

  now = stage(bell, chosen)
  var sentences = List<Text>()
  if advice is some(said) {
    sentences.push(founders_words(said))
  } else if guidance(bell, chosen, now) is some(words) {
    sentences.push(words)
  }

  // A bell that has a flat tone already is past warning.
  endangered = tones_at_risk(bell, chosen)
  if not endangered.is_empty() and now is not :spoiled(_) {
    sentences.push(warning(chosen, endangered))
  }

  sentences.join(" ")
}

fn warning(ring: Ring, tones: [Tone]) -> Text {
  "Careful! Another cut from ring {ring + 1} would take the {names(tones)} flat for good."
}

// What the player should know or do next. While a bell that still needs cuts is at risk, the
// warning says all that there is to say.
fn guidance(bell: Bell, chosen: Ring, now: Stage) -> Text? {
  match now {
    :fresh => "{bell.mold.label} is fresh from the mold. Strike it to hear its five tones clash, "
      + "then cut a ring and see which of them move."
    :trying => "{bell.untried_count().with_noun("ring", "rings")} left to try. {trial_note(bell)}"
    :tuning => "Now bring every tone down into the green. Each ring drags other tones with it, "
      + "so leave room for the cuts to come."
    :worn => "Ring {chosen + 1} is too thin to cut again."
    :at_risk => none
    :spoiled(tones) => "The {names(tones)} went flat, and no cut can raise a tone. "
      + "Name the rings and hang it sour, or recast it."
    :naming => "That's a sweet chord! Now name the ring that governs each tone, in the notebook."
    :finished if bell.is_true() => "Every tone is dead true. Hang the bell!"
    :finished =>
      "The chord is sweet. " + "Hang the bell, or ask the founder whether it can ring dead true."
  }
}

fn names(tones: [Tone]) -> Text { listed(tones.map(tone => "{tone.name}")) }

// A second cut from a ring may already have used up the room that a trial needs.
fn trial_note(bell: Bell) -> Text {
  if bell.depths.all(depth => depth <= 1) {
    "One trial cut from each is safe, since the bell was cast with that much to spare."
  } else {
    "Trial cuts lower the tones too, so leave room for them."
  }
}

fn founders_words(advice: Advice) -> Text {
  words = match advice {
    :cut(ring) => "There's a sweet chord in it yet. Take a cut from ring {ring + 1}."
    :hopeless => "No cuts will sweeten this one now. Hang it sour, or recast it."
    :refine(ring) => "It's sweet, but it can ring dead true. Take a cut from ring {ring + 1}."
    :only_sweet => "That's sweet, and no cuts will make it dead true."
    :dead_true => "That's dead true. You don't need me."
  }

  "The founder listens. “{words}”"
}
