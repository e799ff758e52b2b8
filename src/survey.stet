// The checklist as a command finds it, with or without a watcher.
import io
import ./archive { Archive }
import ./checklist { Checklist }
import ./designs { Design }
import ./differences { Accepted }
import ./project
import ./records { Records, Snapshot }

pub data Survey {
  snapshot: Snapshot,
  design: Design,
  past: Archive,
  accepted: Accepted,
  checklist: Checklist,
}

pub fn Survey.of(top: Path) -> Survey {
  folder = io.Folder.open_to_read(top)
  (snapshot, design) = designs.usable(project.read_sources_at_rest(folder))
  var past = Archive.new(Records.of(top))
  accepted = past.records.accepted()
  found = checklist.build(
    edit past,
    design,
    accepted,
    name => project.read_export_at_rest(folder, name),
    name => project.stat_export(folder, name),
  )
  Survey { snapshot, design, past, accepted, checklist: found }
}
