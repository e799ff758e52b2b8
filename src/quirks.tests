// Things that Linux does during a save, and the simulated machine doesn't.
import io
import system
import unix { Change, FileInfo, Watch }

pub type Quirk =
  | late_emptying    // It takes a while to empty a file, and reports that only afterward.
  | unknown_writers  // It won't say whether another user's file is open.
  | hard_link        // The master is saved through one, which isn't reported at all.

// Holds back the event that emptied one of the shirt's sources, until that file's next one.
pub data LateEvents { quirks: List<Quirk>, held: Change? = none }

fn is_emptying(change: Change) -> Bool {
  name = system.decode_file_name(change.name)
  name.ends_with(".txt")
    and change.kind is :written
    and (io.stat("shirt/{name}") catch e { panic("{e}") })?.size == 0
}

pub LateEvents is Watch {
  forward open, add, add_tree, remove, close

  fn read(edit self, watcher: unix.Watcher) -> Watch.read {
    var reported = List<Change>()
    while reported.is_empty() {
      answer = Watch.read(watcher)
      :ok(changes) = answer else return answer
      for change in changes {
        if @quirks.has(:hard_link) and change.name == "master.txt".bytes { continue }
        if @held?.name == change.name and @held.take() is some(late) { reported.push(late) }
        if @quirks.has(:late_emptying) and is_emptying(change) {
          @held = change
        } else {
          reported.push(change)
        }
      }
    }

    :ok(reported)
  }
}

pub data Writers { quirks: List<Quirk> }

pub Writers is FileInfo {
  forward stat, stat_of, id_of, open_parent, read_folder, read_names, read_link_in, disk_space
  forward get_attribute, read_attributes, check_access, real_path_of, take_cause, forget_causes
  forward are_new_files_private

  fn has_writer_in(self, folder: system.OpenFile, name: [u8]) -> FileInfo.has_writer_in {
    if @quirks.has(:unknown_writers) { :unknown } else { FileInfo.has_writer_in(folder, name) }
  }
}
