// The five tones that a bell sounds at once, from the lowest to the highest.

// A tone's ratio is its true frequency over the prime's. Together they make a minor chord.
pub table Tone | label: Str | ratio: F64 | interval: Str {
  hum          | "Hum"      | 0.5        | "an octave below the bell's note"
  prime        | "Prime"    | 1.0        | "the bell's own note"
  tierce       | "Tierce"   | 1.2        | "a minor third above the bell's note"
  quint        | "Quint"    | 1.5        | "a fifth above the bell's note"
  nominal      | "Nominal"  | 2.0        | "an octave above the bell's note"
}

pub const tone_count = 5
