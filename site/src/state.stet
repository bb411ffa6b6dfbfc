// The plan, which is saved in the browser, and what follows from it.
import storage
import ./rules/estimate { Estimate }
import ./rules/example { example_plan }

live store = storage.slot("interpreter-hours", example_plan())

pub live plan = @store.value
pub live quote = @plan.quote()
pub live estimate = Estimate.of(@plan, @quote)
