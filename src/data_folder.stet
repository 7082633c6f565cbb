// Keeps a start from serving a folder that has no observatory, or creating one twice.
import io
import settings

// Opening a folder that has no store would create one, so an ordinary start looks first. A store
// that's there may still be empty, as after a first start that was cut short.
pub fn check_has_store(folder: Path) {
  if not (io.exists("{folder}/state.0") or io.exists("{folder}/state.1")) {
    fail no_observatory(folder)
  }
}

pub fn no_observatory(folder: Path) -> settings.Invalid {
  settings.invalid(
    "DATA",
    "there's no observatory in {folder}. Check DATA, and that its volume is mounted. To create a new observatory at the level normal, run once with FIRST_START=1",
  )
}

pub fn already_created(folder: Path) -> settings.Invalid {
  settings.invalid("FIRST_START", "there's already an observatory in {folder}. Unset it to serve")
}
