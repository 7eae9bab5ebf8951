// Saves each change that's made on the screen.
import extra/term_ui as ui
import ./app { App }
import ./storage

pub const time_between_retries = 2s

// A change is saved before the frame that shows it is painted. After a failure, the user can keep
// working, and the save is tried again every so often.
pub fn before_frame(folder: Path, edit app: App) {
  // Afterward the book is saved, or else there's a problem for the screen to show.
  claim not app.has_unsaved_changes or app.save_problem is not none

  if app.has_unsaved_changes and app.save_problem is none { try_to_save(folder, edit app) }
  if app.save_problem is not none and ui.every("retry", time_between_retries) {
    try_to_save(folder, edit app)
  }
}

fn try_to_save(folder: Path, edit app: App) {
  // A change only counts as saved once the book that has it has been written.
  claim before App.mark_saved(marked) {
    last storage.save(into, ledger) returned _
      and into == folder
      and identical(ledger, marked.book.value)
  }

  storage.save(folder, app.book) catch problem { return app.mark_save_failed(problem.message) }
  app.mark_saved()
}
