// How each voice is marked, in the picture, the chart and the table alike.

// Voices have numbers, because letters would be mistaken for notes.
pub fn number(voice: Size) -> Text { "{voice + 1}" }

// These leave out the sea's own blue-green.
const hues = [46, 345, 265, 100, 18, 305, 68, 228]

pub fn hue(voice: Size) -> Int { hues[voice % hues.size] }
