import file_details
import system { FakeDisk }

with Fs, Disk, FileInfo, FileControl = FakeDisk.new()

fn shirt() -> io.Folder {
  io.make_folders("shirt/exports")
  io.Folder.open_to_read("shirt")
}

test "the master is needed, and the contents list isn't" {
  folder = shirt()
  expect read_sources(folder) == :unreadable("master.txt", :missing)
  io.save("shirt/master.txt", "sizes: S")
  expect read_sources(folder) == :found(Snapshot.new("sizes: S", ""))
  io.save("shirt/contents.txt", [0xff])
  expect read_sources(folder) == :unreadable("contents.txt", :not_utf8)
}

test "an export is known by its bytes" {
  folder = shirt()
  expect read_export(folder, "a.pdf") == :absent
  io.save("shirt/exports/a.pdf", "pages")
  expect read_export(folder, "a.pdf")
    == :whole(Scan { digest: records.digest_of("pages"), size: 5 })
}

test "a reading has the earlier files that it begins with, the longest last" {
  folder = shirt()
  io.save("shirt/exports/a.pdf", "pages")
  earlier = ["pages and more", "pag", "pages", "page!", "part", "p", ""]
  sizes = Map.of(earlier, bytes => (records.digest_of(bytes), bytes.size))
  expect read_export(folder, "a.pdf", sizes) == :whole(Scan {
    digest: records.digest_of("pages"),
    size: 5,
    begins_with: [records.digest_of("p"), records.digest_of("pag")],
  })
}

test "a link isn't followed, since changes behind it aren't reported" {
  folder = shirt()
  io.save("elsewhere.pdf", "pages")
  file_details.make_symlink("../../elsewhere.pdf", "shirt/exports/a.pdf")
  expect read_export(folder, "a.pdf") == :unreadable(:link)
}

test "a file that's open for writing isn't at rest" {
  folder = shirt()
  _export = io.open_to_write("shirt/exports/a.pdf")
  _master = io.open_to_write("shirt/master.txt")
  expect read_export_at_rest(folder, "a.pdf") == :unfinished
  expect read_sources_at_rest(folder) == :being_saved
}

test "every ordinary file below exports/ is present, and nothing behind a link is" {
  folder = shirt()
  io.make_folders("shirt/exports/.old/a4")
  for name in ["a.pdf", ".part", ".old/a4/b.pdf"] {
    io.Folder.open_to_edit("shirt/exports").save(name, name)
  }

  io.save("elsewhere.pdf", "pages")
  file_details.make_symlink(each("../../elsewhere.pdf", "../..", "nowhere"), "shirt/exports/link")
  expect present_exports(folder)
    == Set.of(["a.pdf", ".part", ".old/a4/b.pdf"].map(name => records.digest_of(name)))
}

test "no export is present if exports/ is missing, but a link there may lead to them all" {
  folder = shirt()
  io.rename("shirt/exports", "shirt/moved")
  expect present_exports(folder).is_empty()
  file_details.make_symlink("moved", "shirt/exports")
  expect present_exports(folder) fails io.Error { reason: :link, .. }
}

test "a file that can't be read, or is being written, isn't taken to be gone" {
  folder = shirt()
  io.make_folders("shirt/exports/old")
  io.save("shirt/exports/old/a.pdf", "pages")
  Fs.denied = ["shirt/exports/old"]
  expect present_exports(folder) fails io.Error { reason: :denied, .. }
  Fs.denied = []
  file_details.chmod("shirt/exports/old/a.pdf", 0)
  expect present_exports(folder) fails Refusal {
    message: "exports/old/a.pdf can't be read: access is denied",
  }

  io.remove("shirt/exports/old/a.pdf")
  _export = io.open_to_write("shirt/exports/old/b.pdf")
  expect present_exports(folder) fails Refusal { message: "exports/old/b.pdf is being written" }
}

test "a file that begins with another is never ruled out by a sample" {
  folder = shirt()
  size = each(1, sample_size, sample_size + 1, 3 * sample_size)
  pages = "x".repeat(size)
  for (name, bytes) in [("a", pages), ("noted", "{pages}!"), ("other", "y".repeat(size + 1))] {
    io.save("shirt/exports/{name}", bytes)
  }

  expect may_begin_with(folder, "noted", "a", size)
  expect may_begin_with(folder, "other", "a", size) == (size <= sample_size)
}

test "a file has grown only if it's longer, and begins as it did" {
  folder = shirt()
  was = Scan { digest: records.digest_of("head"), size: 4 }
  expect has_grown(folder, "a.pdf", was) is none
  pages = each("head and more", "head", "he", "other pages")
  io.save("shirt/exports/a.pdf", pages)
  expect has_grown(folder, "a.pdf", was) == (pages == "head and more")
}
