// The listener's own version of each coast, which the browser keeps between visits.
import json { Json }
import storage
import ../coasts/presets { Preset }
import ../rules/coast { Coast }

// `codes` is keyed by each preset's name.
data Shelf { codes: Map<Text, Text> = Map(), last_open: Text = "" }
Shelf is Json

live slot = storage.slot("coasts", Shelf {})

pub live has_shared = @slot.value.codes.has(Preset.shared.name)

pub fn last_open() -> Preset { Preset.from_name(@slot.value.last_open) else :gannet_head }

pub fn saved_code(place: Preset) -> Text { @slot.value.codes.get(place.name) else "" }

pub fn load(place: Preset) -> Coast { Coast.from_code(saved_code(place)) else place.coast() }

pub fn save(place: Preset, made: Coast) {
  code = made.code()
  @slot.change(it => it.codes[place.name] = copy code)
}

pub fn note_open(place: Preset) { @slot.change(it => it.last_open = place.name) }
