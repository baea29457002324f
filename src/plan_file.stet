// The file that keeps a plan for the debriefing.
import io
import json { Json }
import ./board { Board }
import ./map_file
import ./plan { Stretch }

// A plan carries its own copy of the map, so its minutes don't change when the instructor's does.
data Saved { map: Text, stretches: List<Stretch> }
Saved is Json { is_saved = true }

// How long to wait for someone else's save of the same file.
const lock_wait = 1s

pub data FileProblem { message: Text }

// What one member knows of a file that others may change too. Three questions are asked of it:
// - `needs_save` is whether there's anything new to write. That's asked on every frame, so it goes
//   by memory alone.
// - `is_own` is whether what's in the file may be replaced. It wants the very bytes that this
//   member opened or wrote, since anything else is someone else's work.
// - `is_on_disk` is whether the plan is safe without a spare. It reads the file, and accepts the
//   same plan whoever wrote it and however it's laid out, since nothing is then replaced.
pub type PlanFile {
  map: Text,
  // The plan as it was opened or last saved. It's none after a failed save, which may or may not
  // have landed.
  last_saved: List<Stretch>?,
  // What the file may hold, unless someone else has changed it.
  own_contents: List<Text>,
}

// Opens a saved plan, or starts one on `map` or the practice map. That isn't saved until it
// changes.
pub fn open(path: Path, map: Text?) -> (PlanFile, Board) {
  contents = read_if_there(path)
  saved = match contents {
    some(text) => json.decode_saved<Saved>(text) catch e {
      fail FileProblem { message: "that file doesn't hold a plan: {e}" }
    }
    none => Saved { map: map else map_file.practice_map, stretches: [] }
  }

  if map is some(given) and given != saved.map {
    fail FileProblem {
      message: "that plan was drawn on another map, so leave out --map to open it",
    }
  }

  drill = map_file.parse(saved.map) catch e {
    fail FileProblem { message: "the map isn't valid: {e.message}" }
  }

  opened = Board.new(drill, saved.stretches) catch flaw {
    fail FileProblem { message: "the plan isn't valid: {flaw.message}" }
  }

  own_contents: List<Text> = if contents is some(text) { [text] } else { [] }
  (PlanFile { map: saved.map, last_saved: saved.stretches, own_contents }, opened)
}

fn read_if_there(path: Path) -> Text? {
  io.read_text(path) catch e {
    if e.reason is :missing { return none }
    fail FileProblem { message: "can't read the plan: {e}" }
  }
}

pub fn PlanFile.is_new(self) -> Bool { @own_contents.is_empty() }

pub fn PlanFile.needs_save(self, stretches: [Stretch]) -> Bool {
  saved = @last_saved else return true
  saved != stretches
}

fn PlanFile.is_own(self, found: [u8]) -> Bool { @own_contents.any(own => own.bytes == found) }

// Returns false if no plan could be opened from there, for whatever reason.
fn PlanFile.is_on_disk(self, path: Path, stretches: [Stretch]) -> Bool {
  entry = io.stat(path) catch _ { return false }
  if entry?.kind != :file { return false }  // Reading a pipe could wait forever.
  found = json.decode_saved<Saved>(io.read(path)) catch _ { return false }
  found.map == @map and found.stretches == stretches
}

pub fn PlanFile.contents_for(self, stretches: [Stretch]) -> Text {
  json.encode(Saved { map: @map, stretches: copy stretches })
}

// Writes the file again if it has gone, but won't overwrite what someone else has saved there.
pub fn PlanFile.save(edit self, path: Path, stretches: [Stretch]) {
  contents = @contents_for(stretches)
  @last_saved = none  // It stays so if the save fails.
  io.update(path, wait: lock_wait, found => {
    if found is some(bytes) and not @is_own(bytes) { fail io.error(path, :changed) }

    // However this save ends, it leaves what was found or what's new.
    @own_contents.retain(own => found == own.bytes)
    @own_contents.push_unique(contents)
    copy contents.bytes
  })

  @last_saved = copy stretches
  @own_contents = [contents]
}

// The last save, after which the plan is in its own file, or else in the spare that's returned. If
// neither can be written, the failure is about its own file. This doesn't ask `needs_save`, since
// someone may have replaced or deleted the file after the save before.
pub fn PlanFile.save_or_spare(edit self, path: Path, stretches: [Stretch]) -> Path? {
  @save(path, stretches) catch e {
    if @is_on_disk(path, stretches) { return none }
    return save_spare(path, @contents_for(stretches)) catch _ { fail e }
  }

  none
}

fn save_spare(path: Path, contents: Str) -> Path {
  // **A spare never replaces anything.**
  claim never uses files except [files.read, io.save_new]

  var number = 0
  loop {
    number += 1
    spare: Path = "{path}.spare{number}"
    if io.stat_no_follow(spare) is not none { continue }
    io.save_new(spare, contents, wait: lock_wait) catch e {
      // Someone else has just taken that name, or is still writing to it.
      if e.reason is :exists | :busy { continue }
      fail e
    }

    return spare
  }
}
