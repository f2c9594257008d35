// The design that's being worked on, and every way of changing it.
import ./plan { Plan }
import ./sample

pub var design = sample.design()
pub live plan = Plan(@design)
