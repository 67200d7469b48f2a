import ./level { Level }
import ./morning

pub const levels: List<Level> = morning.levels
