// Whether a file can be replaced without changing who may use it.
import file_details
import io

// Fails unless this user may write the file, and can give a new one its mode and group. Only trying
// can tell, so it makes an empty file under the draft's name, and removes that again.
pub fn check_kept(folder: io.Folder, name: Str, draft_name: Str) {
  original = folder.open_to_write(name, create: false, durable: false)
  trial = folder.create_new(draft_name, replacing: none, mode: 0o600)
  is_copied = file_details.copy_permissions(original, trial)
  (wanted, given) = (file_details.metadata_of(original), file_details.metadata_of(trial))
  folder.remove(draft_name, durable: false)

  if not is_copied or given.group != wanted.group or (given.mode & 0o777) != (wanted.mode & 0o777) {
    fail folder.error(name, :denied)
  }
}
