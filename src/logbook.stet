// What lasts from one visit to the next, in one file that only you can read.
import io
import json { Json }
import settings
import ./cabin { Cabin }
import ./memory { Memory }
import ./pages { Page }

pub type Stage = rescue | first_course | second_course | after_dinner

pub data Logbook { visits: u32, stage: Stage, cabin: Cabin, memory: Memory, pages: List<Page> = [] }
  where stage is :rescue or cabin.drop_count() == 0, "dinner can't start with soup in the air"

pub Logbook is Json { is_saved = true }

pub fn Logbook.new() -> Logbook {
  Logbook { visits: 0, stage: :rescue, cabin: Cabin.burst(0), memory: Memory.new() }
}

// The next pouch would replace this one, and what's in it would vanish.
pub fn Logbook.has_leftovers(self) -> Bool { @stage is :after_dinner and @cabin.pouch > 0 }

// A page for a pouch that isn't finished would gain words after it was written.
pub fn Logbook.has_early_page(self) -> Bool {
  @pages.any(page => page.number > dinners_finished(@stage, @cabin))
}

pub fn dinners_finished(stage: Stage, cabin: Cabin) -> Int {
  Int(cabin.earlier_pouches) + if stage is :after_dinner { 1 } else { 0 }
}

pub type Problem = in_use | damaged

pub fn folder() -> Path {
  path = settings.path("XDG_STATE_HOME/soup")
    else settings.path("LOCALAPPDATA/soup")
    else settings.path("HOME/.local/state/soup")
    else fail settings.invalid("HOME", "it isn't set")
  io.make_private_folders(path)
  path
}

// With two calls at once, one could write back what the other had been asked to forget.
pub fn reserve(home: Path) -> io.Lock {
  io.lock("{home}/", 0s) catch io.Error { reason: :busy, .. } { fail Problem.in_use }
}

pub fn load(home: Path) -> Logbook {
  claim if succeeds { not result.has_leftovers() and not result.has_early_page() }

  saved = io.read("{home}/logbook.json") catch io.Error { reason: :missing, .. } {
    return Logbook.new()
  }

  var logbook = json.decode_saved<Logbook>(saved) catch _ { fail Problem.damaged }
  if logbook.has_leftovers() or logbook.has_early_page() { fail Problem.damaged }
  logbook.memory.number_older_jokes()
  logbook.memory.number_older_drops(logbook.cabin.catch_count())
  if logbook.stage is not :after_dinner {
    logbook.memory.enter_older_lines(pages.number_for(logbook.cabin))
  }

  logbook
}

// Replaces the whole file, so nothing forgotten lingers in it.
pub fn save(home: Path, logbook: Logbook) {
  claim if succeeds {
    last io.save_private(_, bytes) returned _ and bytes == json.encode(logbook).bytes
  }

  io.save_private("{home}/logbook.json", json.encode(logbook))
}
