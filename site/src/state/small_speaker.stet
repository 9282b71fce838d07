// The Small speaker switch. It belongs to the browser, so it's kept apart from the coasts.
import storage

live slot = storage.slot("small_speaker", false)

pub live is_on = @slot.value

pub fn set(is_wanted: Bool) { @slot.set(is_wanted) }
