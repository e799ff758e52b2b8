// Prints the watcher's checklist, under the local time, whenever it changes.
import io
import printf
import system
import zone { Zone }
import ./refusal { Refusal }

pub type Display { time_zone: Zone, printed: Text = "" }

pub fn Display.new() -> Display {
  time_zone = zone.local(system.time_zone()) catch e {
    Log.line("times are in UTC: {e}")
    Zone.new_utc()
  }

  Display { time_zone }
}

pub fn Display.show(edit self, take text: Text) {
  if text == @printed { return }
  io.write_stdout("== {@time_zone.format("%Y-%m-%d %H:%M:%S", Clock.now())} ==\n{text}\n")
  @printed = text
}

pub fn Display.show_refusal(edit self, reason: Refusal) {
  @show("No bundle can be checked: {printf.replace_control_chars(reason.message)}\n")
}
