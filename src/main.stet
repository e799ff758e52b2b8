// printouts COMMAND FOLDER
//
// FOLDER has master.txt, contents.txt and exports/.
import cli
import io
import system
import ./changes
import ./checklist
import ./clean
import ./confirm
import ./refusal { Refusal }
import ./survey { Survey }
import ./watcher

// Lists the exports of a sewing pattern that need doing again.
data Printouts { command: Command }

type Command =
  | watch(folder: cli.File, Watching)  // follow saves and exports, and keep printing the checklist
  | list(folder: cli.File)  // print the checklist once
  | confirm(folder: cli.File, bundles: Bundles)  // vouch that these exports match today's master
  | changes(folder: cli.File)  // show the lines that have changed since the stale exports
  | accept(folder: cli.File, codes: Codes)  // mark these changes as harmless
  | withdraw(folder: cli.File, codes: Codes)  // take that back
  | clean(folder: cli.File)  // clear out what's kept for exports that are gone

data Watching {
  lead: Lead = 0s,  // how long your exporter may work before its file appears
}

type Lead = Duration where it >= 0s
type Bundles = List<Text> where it.size > 0
type Codes = List<Text> where it.size > 0

Printouts is cli.Cli { command as "COMMAND" }
Watching is cli.Cli { lead as "--lead DURATION" }

// Returns 1 if any bundle needs attention.
fn list(top: Path) -> u8 {
  claim never uses files except [files.read]
  claim if succeeds {
    any checklist.build returned found {
      io.printed() == found.text().bytes
        and (result == 0) == every _, finding in found.findings { finding.status == :current }
    }
  }

  found = Survey.of(top).checklist
  io.write_stdout(found.text())
  if found.count_to_do() == 0 { 0 } else { 1 }
}

fn run(command: Command) -> u8 {
  match command {
    :watch(folder, options) => watcher.run(folder.path(), options.lead)
    :list(folder) => return list(folder.path())
    :confirm(folder, bundles) => confirm.run(folder.path(), bundles)
    :changes(folder) => changes.show(folder.path())
    :accept(folder, codes) => changes.mark(folder.path(), codes, is_accepted: true)
    :withdraw(folder, codes) => changes.mark(folder.path(), codes, is_accepted: false)
    :clean(folder) => clean.run(folder.path())
  }

  0
}

fn main() -> u8 {
  options = cli.read<Printouts>("printouts") catch e { return cli.report(e) }
  run(options.command) catch e {
    match e {
      Refusal(found) => io.report(2, "printouts: {system.unquoted_line(found.message)}")
      io.Error(failure) => io.report(2, "printouts: {failure}")
    }
  }
}
