import file_details
import system { FakeDisk }

with Fs, Disk, FileInfo, FileControl = FakeDisk.new()

fn shirt() -> io.Folder {
  io.make_folders("shirt/exports")
  io.Folder.open_to_read("shirt")
}

test "the master is needed, and the contents list isn't" {
  folder = shirt()
  expect read_sources(folder) == :unreadable("master.txt", :missing)
  io.save("shirt/master.txt", "sizes: S")
  expect read_sources(folder) == :found(Snapshot.new("sizes: S", ""))
  io.save("shirt/contents.txt", [0xff])
  expect read_sources(folder) == :unreadable("contents.txt", :not_utf8)
}

test "an export is known by its bytes" {
  folder = shirt()
  expect read_export(folder, "a.pdf") == :absent
  io.save("shirt/exports/a.pdf", "pages")
  expect read_export(folder, "a.pdf")
    == :whole(Scan { digest: records.digest_of("pages"), size: 5 })
}

test "a reading has the earlier files that it begins with, the longest last" {
  folder = shirt()
  io.save("shirt/exports/a.pdf", "pages")
  earlier = ["pages and more", "pag", "pages", "page!", "part", "p", ""]
  sizes = Map.of(earlier, bytes => (records.digest_of(bytes), bytes.size))
  expect read_export(folder, "a.pdf", sizes) == :whole(Scan {
    digest: records.digest_of("pages"),
    size: 5,
    begins_with: [records.digest_of("p"), records.digest_of("pag")],
  })
}

test "a link isn't followed, since changes behind it aren't reported" {
  folder = shirt()
  io.save("elsewhere.pdf", "pages")
  file_details.make_symlink("../../elsewhere.pdf", "shirt/exports/a.pdf")
  expect read_export(folder, "a.pdf") == :unreadable(:link)
}

test "a file that's open for writing isn't at rest" {
  folder = shirt()
  _export = io.open_to_write("shirt/exports/a.pdf")
  _master = io.open_to_write("shirt/master.txt")
  expect read_export_at_rest(folder, "a.pdf") == :unfinished
  expect read_sources_at_rest(folder) == :being_saved
}
