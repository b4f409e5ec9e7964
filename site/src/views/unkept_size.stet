// Says so when a size that was typed in the grid is lost. The grid closes a cell without a word.
import widgets/toasts
import ../state

// The open cell's name, while there's something in it that the trial doesn't have.
var place: Text? = none

// `open` names the cell that's open now, if any is.
pub fn follow(open: Text?, has_new_size: Bool) {
  if open != @place { tell() }
  @place = if has_new_size { open } else { none }
}

// The size has been kept, or he has given it up himself.
pub fn forget() { @place = none }

fn tell() {
  lost = @place.take() else return
  toasts.show("The size wasn’t kept in {lost}.", kind: :warning, duration: 0s)
}

// The grid may go with the trial's last dimension, and then can't say that its cell has closed.
task tell_when_left {
  restart on state.trial

  tell()
}
