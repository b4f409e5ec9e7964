// Says so when a size that was typed in the grid is lost. The grid closes a cell without a word.
import storage
import widgets/toasts
import ../screen
import ../state

// The open cell's name, while there's something in it that the trial doesn't have. It outlasts a
// reload, which is one more way to lose that.
live place = storage.slot<Text?>("unkept-size", none, area: :session, shows_notice: false)

// `open` names the cell that's open now, if any is.
pub fn follow(open: Text?, has_new_size: Bool) {
  if open != @place.value { tell() }
  if has_new_size { @place.set(open) } else { forget() }
}

// The size has been kept, or he has given it up himself.
pub fn forget() {
  if @place.value is not none { @place.set(none) }
}

fn tell() {
  lost = @place.value else return
  toasts.show("The size wasn’t kept in {lost}.", kind: :warning, duration: 0s)
  forget()
}

// A grid that has gone, with its screen, its page or the last dimension, can't say that its cell
// has closed.
task tell_when_left {
  restart on screen.current, state.trial

  tell()
}
