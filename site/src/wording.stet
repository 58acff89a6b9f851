// The sentences that the page builds about a bell.
import ./bell { Bell }
import ./tones { Tone }

// Joins words as in "hum, prime and quint".
fn listed(words: [Text]) -> Text {
  if words.size < 2 { return words.join("") }
  "{words[..words.size - 1].join(", ")} and {words[words.size - 1]}"
}

pub fn unfinished_work(bell: Bell) -> Text {
  sour = Tone.all.count(tone => bell.tuning(tone) != :sweet)
  unnamed = bell.unnamed_count()
  var faults = List<Text>()
  if sour > 0 { faults.push("{sour.with_noun("tone", "tones")} out of tune") }
  if unnamed > 0 { faults.push("{unnamed.with_noun("ring", "rings")} unnamed") }
  "It has {listed(faults)}. Once it's hung, the cuts and the names are final."
}
