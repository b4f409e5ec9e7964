// Asks before work is thrown away.
import widgets/dialog
import widgets/toasts
import ../state

// A yes is only for the trial that was asked about, and another tab may change that meanwhile.
pub fn confirm(title: Str, detail: Str, accept: Str, is_destructive: Bool = true) -> Bool {
  asked_about = copy state.trial
  if not await dialog.confirm(
    title,
    detail: detail,
    accept: accept,
    is_destructive: is_destructive,
  ) {
    return false
  }

  if state.trial == asked_about { return true }
  toasts.show(
    "The trial changed while that question was open, so nothing was done.",
    kind: :warning,
  )
  false
}
