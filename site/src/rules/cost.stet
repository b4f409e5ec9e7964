// Ranks the ways to settle a miss, for the order of the cards and of a suggested plan's fixes.
import ./dimension { Dimension }
import ./fix { Fix }
import ./forecast { Forecast }
import ./plan { work_for }
import ./requests

// From the cheapest to the last resort.
pub type Cost = free | cut | small_request | weld | large_request

pub fn cost_of(fix: Fix, forecast: Forecast, target: Dimension) -> Cost {
  match fix {
    :steel(work) => match work_for(work.removal) {
      some(:cut) => :cut
      some(:weld) => :weld
      none => :free
    }
    :process(_) => :free
    :request(request) => {
      is_large = requests.large_cavities(forecast, target).any(it => request.cavities.has(it))
      if is_large { :large_request } else { :small_request }
    }
  }
}
