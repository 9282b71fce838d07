// How measurements are written on the page.
import ../rules/pockets { cubic_meter }
import ../rules/water { meter }

pub fn meters(height: Int) -> Text { "{(F64(height) / F64(meter)).to_fixed(1)} m" }
pub fn cubic_meters(volume: Int) -> Text { "{(F64(volume) / F64(cubic_meter)).to_fixed(1)} m³" }
pub fn seconds(tenths: Int) -> Text { "{tenths / 10}.{tenths % 10} s" }

expect meters(2_460_000) == "2.5 m" and cubic_meters(12_000_000) == "12.0 m³"
