// The file that keeps a plan for the debriefing.
import io
import json { Json }
import ./board { Board }
import ./map_file
import ./plan { Stretch }

// A plan carries its own copy of the map, so its minutes don't change when the instructor's does.
data Saved { map: Text, stretches: List<Stretch> }
Saved is Json { is_saved = true }

// How long to wait for someone else's save of the same file.
const lock_wait = 1s

pub data FileProblem { message: Text }

pub type PlanFile {
  map: Text,
  // The plan that's safely stored. It's none after a failed save, which may or may not have landed.
  stored: List<Stretch>?,
  // What the file may hold, unless someone else has changed it.
  own_contents: List<Text>,
}

// Opens a saved plan, or starts one on `map` or the practice map. That isn't saved until it
// changes.
pub fn open(path: Path, map: Text?) -> (PlanFile, Board) {
  contents = read_if_there(path)
  saved = match contents {
    some(text) => json.decode_saved<Saved>(text) catch e {
      fail FileProblem { message: "that file doesn't hold a plan: {e}" }
    }
    none => Saved { map: map else map_file.practice_map, stretches: [] }
  }

  if map is some(given) and given != saved.map {
    fail FileProblem {
      message: "that plan was drawn on another map, so leave out --map to open it",
    }
  }

  drill = map_file.parse(saved.map) catch e {
    fail FileProblem { message: "the map isn't valid: {e.message}" }
  }

  opened = Board.new(drill, saved.stretches) catch flaw {
    fail FileProblem { message: "the plan isn't valid: {flaw.message}" }
  }

  own_contents: List<Text> = if contents is some(text) { [text] } else { [] }
  (PlanFile { map: saved.map, stored: saved.stretches, own_contents }, opened)
}

fn read_if_there(path: Path) -> Text? {
  io.read_text(path) catch e {
    if e.reason is :missing { return none }
    fail FileProblem { message: "can't read the plan: {e}" }
  }
}

pub fn PlanFile.is_new(self) -> Bool { @own_contents.is_empty() }

pub fn PlanFile.holds(self, stretches: [Stretch]) -> Bool {
  @stored is some(stored) and stored == stretches
}

pub fn PlanFile.contents_for(self, stretches: [Stretch]) -> Text {
  json.encode(Saved { map: @map, stretches: copy stretches })
}

// Won't overwrite what someone else has saved there meanwhile.
pub fn PlanFile.save(edit self, path: Path, stretches: [Stretch]) {
  if @holds(stretches) { return }
  contents = @contents_for(stretches)
  @stored = none
  io.update(path, wait: lock_wait, found => {
    if found is some(bytes) and not @own_contents.any(own => own.bytes == bytes) {
      fail io.error(path, :changed)
    }

    // However this save ends, it leaves what was found or what's new.
    @own_contents.retain(own => found == own.bytes)
    @own_contents.push_unique(contents)
    copy contents.bytes
  })

  @stored = copy stretches
  @own_contents = [contents]
}

// The last save, after which the plan is in its own file, or else in the spare that's returned. If
// neither can be written, the failure is about its own file.
pub fn PlanFile.save_or_spare(edit self, path: Path, stretches: [Stretch]) -> Path? {
  @stored = none  // Someone may have replaced or deleted it since.
  @save(path, stretches) catch e {
    wanted = Saved { map: @map, stretches: copy stretches }
    if plan_in(path) == wanted { return none }
    return save_spare(path, json.encode(wanted)) catch _ { fail e }
  }

  none
}

// Returns none if no plan could be opened from there, for whatever reason.
fn plan_in(path: Path) -> Saved? {
  found = io.stat(path) catch _ { return none }
  if found?.kind != :file { return none }  // Reading a pipe could wait forever.
  json.decode_saved<Saved>(io.read(path)) catch _ { return none }
}

fn save_spare(path: Path, contents: Str) -> Path {
  // **A spare never replaces anything.**
  claim never uses files except [files.read, io.save_new]

  var number = 0
  loop {
    number += 1
    spare: Path = "{path}.spare{number}"
    if io.stat_no_follow(spare) is not none { continue }
    io.save_new(spare, contents, wait: lock_wait) catch e {
      // Someone else has just taken that name, or is still writing to it.
      if e.reason is :exists | :busy { continue }
      fail e
    }

    return spare
  }
}
