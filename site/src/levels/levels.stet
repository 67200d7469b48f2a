import ./level { Level }
import ./morning
import ./dusk
import ./night

pub const levels: List<Level> = morning.levels + dusk.levels + night.levels
