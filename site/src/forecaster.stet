// The forecast that the gauge shows, and keeping it up with the model.
import worker
import ./rules/forecast { Forecast, Stance }
import ./rules/season { Venue }
import ./rules/show { Show }

pub var latest = Forecast.of(Show(Venue.fitting.salon()))

// A show opens with its own forecast, so this one is made at once.
pub fn start(show: Show) { @latest = Forecast.of(show) }

// A forecast takes longer than a frame, so a worker makes it, unless none could be loaded.
pub fn catch_up(stance: Stance) {
  if stance == @latest.stance { return }
  made = await worker.run(() => stance.forecast())
  @latest = made else stance.forecast()
}
