// Works out the forecast in the background, whenever a load in any year could have changed.
import worker
import ../rules/buying { Purchase, to_buy }
import ../rules/forecast { Forecast, ForecastInputs, forecast_inputs, forecast_of }
import ./document

data Finished { inputs: ForecastInputs, forecast: Forecast }

live inputs = forecast_inputs(document.plan)
var latest: Finished? = none

// An earlier plan's forecast is never shown, even for a moment.
pub live forecast: Forecast? = if @latest?.inputs == @inputs { @latest?.forecast } else { none }
pub live purchases: List<Purchase>? = @forecast.map(it => to_buy(document.plan, it))

task run_each_year {
  restart on @inputs

  // One edit often follows another. The search waits longer, so that this has a worker first.
  await sleep(100ms)
  plan = copy document.plan

  // If the browser can't start a worker, the page does the work itself.
  found = await worker.run(() => forecast_of(plan)) else forecast_of(plan)
  @latest = Finished { inputs: forecast_inputs(plan), forecast: found }
}
