// The coast that's being made.
import ../coasts/presets { Preset }
import ../rules/organ { Organ }

pub var current = Preset.gannet_head.coast()

pub live cliff = @current.cliff
pub live sea = @current.sea
pub live tuning = @current.tuning
pub live instrument = Organ(@cliff)
