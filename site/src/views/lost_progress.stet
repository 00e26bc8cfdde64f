// Says so if her saved progress couldn't be read.
import ../state/notebook

pub view LostProgress() {
  task tell {
    run while notebook.is_lost

    notebook.note_told()
  }

  if notebook.is_lost {
    <p class="alert danger" role="alert">
      "Your saved progress couldn’t be read, so it starts afresh."
    </p>
  }
}
