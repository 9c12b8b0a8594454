// Says why a form can't be saved. A stale one was opened on something that has changed since.
pub view FormProblem(problem: Text?, is_stale: Bool = false) {
  if is_stale {
    <p class="alert warning" role="alert">
      "This was changed in another tab. Cancel, and look again."
    </p>
  } else if problem is some(message) {
    <p class="alert danger" role="alert">{message}</p>
  }
}
