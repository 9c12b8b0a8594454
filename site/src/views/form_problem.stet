// Saving a form, and saying why it can't be saved.
import ../rules/mistake { Mistake }

pub helper form_saving() {
  pub var problem: Text? = none

  // Returns true if the form was saved, and otherwise keeps the reason to show.
  pub fn attempt(save: fn() fails Mistake) -> Bool {
    @problem = none
    save() catch mistake { @problem = mistake.message }
    @problem is none
  }
}

// A stale form was opened on something that has changed since.
pub view FormProblem(saving: form_saving, is_stale: Bool = false) {
  if is_stale {
    <p class="alert warning" role="alert">
      "This was changed in another tab. Cancel, and look again."
    </p>
  } else if saving.problem is some(message) {
    <p class="alert danger" role="alert">{message}</p>
  }
}
