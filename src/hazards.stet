// The kinds of hazard, and the training that crews have for them.
import json { Json }
import sql { Row }

// Each of these takes its own training. Litter takes none.
pub type Hazard = sharps | biological | chemical | gas | electrical | structural | unidentified
pub Hazard is Json
pub Hazard is Row

// Each pair is a crew and a hazard that it's trained for.
pub type Training = Set<(Int, Hazard)>
