// Everything that a listener makes.
import ./cliff { Cliff }
import ./pitch { Tuning }
import ./sea { Sea }

pub data Coast { cliff: Cliff, sea: Sea, tuning: Tuning }
