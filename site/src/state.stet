// The trial that's open, which is saved in the browser, and all that's worked out from it.
import storage
import ./example
import ./rules/review
import ./rules/trial { Trial }

live store = storage.slot("trial", example.sensor_cover(), from_text: Trial.read)

pub live trial = @store.value
pub live setup = @trial.setup
pub live dimensions = @trial.dimensions
pub live forecast = @trial.forecast()
pub live failures = review.failures(@dimensions, @forecast)
pub live tally = review.tally(@dimensions, @failures)

var chosen_id: Int? = none

// The dimension that's being worked on. It's the first until another is chosen, or if that's gone.
pub live chosen = @dimensions.first_where(it => some(it.id) == @chosen_id) else @dimensions.first()

pub fn choose(id: Int) { @chosen_id = id }
