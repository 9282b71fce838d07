// What each voice is called, and its color.

const seabirds = [
  "Auk", "Booby", "Curlew", "Dunlin", "Eider", "Fulmar", "Gannet", "Heron", "Ibis", "Jaeger",
  "Kittiwake", "Loon", "Murre", "Noddy", "Osprey", "Puffin", "Razorbill", "Skua", "Tern",
  "Whimbrel",
]

pub fn name(voice: Size) -> Text { seabirds[voice % seabirds.size] + lap(voice) }
pub fn initial(voice: Size) -> Text { seabirds[voice % seabirds.size].first_bytes(1) + lap(voice) }

// Once the birds run out, they come round again with a number.
fn lap(voice: Size) -> Text {
  if voice < seabirds.size { "" } else { "{voice / seabirds.size + 1}" }
}

// These leave out the sea's own blue-green.
const hues = [42, 345, 265, 110, 18, 305, 68, 228]

pub fn hue(voice: Size) -> Int { hues[voice % hues.size] }

expect name(2) == "Curlew" and initial(2) == "C"
expect name(20) == "Auk2" and initial(20) == "A2"
