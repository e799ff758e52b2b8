// A draft that's already recorded can turn out to have begun sooner, by taking an empty file's
// place.
part of recorder

// Gives a draft that's already recorded the start of an empty file whose place it may have taken.
fn Recorder.backdate(self, digest: Str, had: Origin, name: Str, start: Start, tracked: Tracker) {
  proved require had.label is none

  claim if succeeds
      and start is :at(emptied)
      and @makings.get(digest) is some(making)
      and emptied < making.first_era {
    any Records.add_beginning(_, export, _, beginning) returned _ {
      export == digest and every era in emptied..making.first_era { tracked.is_in(era, beginning) }
    }
  }

  folder = io.Folder.open_to_read(@top)
  match start {
    :at(emptied) => if @makings.get(digest) is some(making) and emptied < making.first_era {
      @kept.add_beginning(digest, had, @kept_history(emptied, making.first_era, tracked))
    }
    :doubted(doubt) => {
      if empties.may_have_filled_unseen(had, name, file => project.stat_export(folder, file)) {
        @kept.add_beginning(digest, had, :doubted(doubt))
      }
    }
  }
}

// A draft that's already recorded may have taken the name of an empty file that has left.
fn Recorder.backdate_for_vacancies(self, finished: Finished, onset: Timing, edit tracked: Tracker) {
  (digest, names) = (finished.scan.digest, finished.write.names)
  for vacancy in tracked.vacancies.under(names) {
    :found(had) = @kept.origin(digest) else return
    if had.label is not none { return }  // An old export leaves them for the next new one.
    if empties.can_count_against(had) and vacancy.counts_against(onset) {
      @backdate(digest, had, vacancy.name, vacancy.start, tracked)
    }
  }

  tracked.fill_vacancies(names, onset)
}

// A write that was lost may have been any draft, put on an empty file. This has to come before that
// draft is labeled as a bundle, which makes it an old export.
pub fn Recorder.backdate_for_losses(self, edit tracked: Tracker) {
  for digest, _ in tracked.lately_read {
    for name, loss in tracked.writes.losses {
      if @makings.get(digest) is some(making) and not loss.counts_against(making.write_id) {
        continue
      }

      :found(had) = @kept.origin(digest) else break
      if not empties.can_count_against(had) { break }
      @backdate(digest, had, name, loss.start, tracked)
    }
  }

  tracked.forget_losses()
}
