// The job on the counter, which is saved in the browser, and all that follows from it.
import json { Json }
import storage
import ./rules/cutting
import ./rules/design { Design }
import ./rules/order { Supplies }
import ./rules/plan { Plan }
import ./rules/shapes { Shape }

pub data Job { design: Design, supplies: Supplies = Supplies {} }
pub Job is Json

live saved = storage.slot("job", Job { design: Design { outline: Shape.kidney.outline() } })

pub live design = @saved.value.design
pub live supplies = @saved.value.supplies
pub live plan = Plan(@design)
pub live sawn_pavers = cutting.cutting_list(@plan)
