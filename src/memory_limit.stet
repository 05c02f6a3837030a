// Keeps the server within its memory limit. It decides which files fit, and how a load and the
// remembered replies share the room that there is.
//
// Files fit by the count that README.md gives. That ignores how much is free, so a start, a restart
// and a reload all come to the same answer. A load calls `check_files`, then `make_room`, and once
// it has parsed the files, `check_branches`.
import error
import runtime
import server/config as server_config
import ./files { Contents }
import ./off_core
import ./previews { Previews }
import ./registry { Registry, database }
import ./reply_cache { Remembered }

// The costs of the files, and of the branches' saved names.
pub data Count { files: Int, names: Int }

// Fails unless the files fit beside the names that are already saved.
pub fn check_files(files: Contents) -> Count {
  saved = database.state()
  count = off_core.run(() => {
    Count { files: cost_of_files(files), names: cost_of_saved_names(saved) }
  })

  count.check()
  count
}

// Fails unless they still fit with what only parsing tells: the preview zone and the new names.
pub fn check_branches(so_far: Count, previews: read Previews?, branches: [Text]) {
  saved = database.state()
  whole = Count {
    files: so_far.files + cost_of_zone(previews, branches.size),
    names: so_far.names + off_core.run(() => cost_of_new_names(saved, branches)),
  }

  whole.check()
}

fn Count.check(self) {
  limit = runtime.read(:memory_limit) else return
  if @limit_needed() > limit {
    megabytes = @limit_needed().ceil_div(1 << 20)
    fail error.other("the files and saved names need a memory limit of at least {megabytes}M")
  }
}

// Even the largest files leave some room for names, so that branches can still come and go.
fn Count.limit_needed(self) -> Int { base_cost + @files + max(@names, @files / 24) }

// The room that's kept for the load that's running. There's only one load at a time.
pub shared port Reserved = Reservation { hold, release, size }

pub data Reservation { bytes: Int = 0 }

// A load holds this while it runs.
pub unique type Room {} cleanup Reserved.release()

fn Reservation.hold(edit self, bytes: Int) -> Room {
  claim never panics

  @bytes = bytes
  Room {}
}

fn Reservation.release(edit self) { @bytes = 0 }

fn Reservation.size(self) -> Int { @bytes }

// Keeps remembered replies out of the room that a load needs. If they're in its way, all are
// forgotten, since a page is only freed once nothing on it is in use.
pub fn make_room(count: Count) -> Room {
  claim before Remembered.forget_all { last has_room_for returned false }
  claim after has_room_for returned false { Remembered.forget_all called }

  if not has_room_for(count.files) { Remembered.forget_all() }
  Reserved.hold(count.files)
}

// A reply can take a megabyte once its names are spelled out, and a query makes copies of it.
const room_for_replies = 6 << 20

// Near the limit, the runtime would drop the queries that add to what's remembered.
pub fn must_cache_shrink() -> Bool { not has_room_for(room_for_replies) }

// Whether the process can grow by this much, and leave a running load its room.
fn has_room_for(bytes: Int) -> Bool { server_config.has_memory_for_growth(bytes + Reserved.size()) }

// This and the other costs are in bytes of the limit. They allow for the old files being served
// while the new ones are parsed and copied, and for the runtime stopping a load at three quarters
// of the limit. The rates were measured, and test/memory_limit_line_kinds.py tries them.
const base_cost = 8 << 20

fn cost_of_line(line: [u8]) -> Int { max(25 * line.size, 700) }

// For a heading or a text, beyond the cost of its line.
const surcharge = 400

fn cost_of_listed(line: [u8]) -> Int {
  size = if line.utf8() is none { 4 * line.size } else { line.size }  // It may all be escaped.
  max(13 * size, 800)
}

fn cost_of_saved(branch: Str) -> Int { max(8 * branch.size, 500) }

// Each preview name has its own copy of the zone.
fn cost_of_zone(previews: read Previews?, branch_count: Size) -> Int {
  if previews is some(served) { 4 * served.zone.size() * branch_count } else { 0 }
}

fn cost_of_files(files: Contents) -> Int {
  var cost =
    cost_of_records(files.shared) + cost_of_records(files.teams) + cost_of_records(files.people)
  for line in without_last_newline(files.branches).split('\n') { cost += cost_of_listed(line) }
  cost
}

fn without_last_newline(contents: [u8]) -> [u8] { contents.strip_suffix("\n") else contents }

// Each heading begins a layer, and a layer keeps the domains above its names.
fn cost_of_records(contents: [u8]) -> Int {
  var cost = 0, domains = Set<[u8]>()
  for line in without_last_newline(contents).split('\n') {
    cost += cost_of_line(line)
    var words = line.words()
    first = words.next() else continue
    if first.starts_with("[") {
      cost += surcharge
      domains = Set()
    }

    second = words.next() else continue
    if second.equals_no_case_ascii("TXT") { cost += surcharge }
    var name = if first == "$zone".bytes { second } else { first }
    while name.cut('.').1 is some(domain) and domains.add(domain) {
      cost += cost_of_line(domain)
      name = domain
    }
  }

  cost
}

fn cost_of_saved_names(saved: Registry) -> Int {
  var cost = 0
  for row in saved.labels.all() { cost += cost_of_saved(row.key()) }
  cost
}

// What the saved names will gain once these branches have theirs.
fn cost_of_new_names(saved: Registry, branches: [Text]) -> Int {
  var cost = 0, unsaved = Set<Str>()
  for branch in branches {
    if saved.label_of(branch) is none and unsaved.add(branch) { cost += cost_of_saved(branch) }
  }

  cost
}
