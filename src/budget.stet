// Decides whether a set of files fits in the memory limit, by the rule that README.md gives. It
// ignores how much is free, so a start, a restart and a reload all come to the same answer.
//
// A cost is in bytes of the limit. It allows for the old files being served while the new ones are
// parsed and copied, and for the runtime stopping a load at three quarters of the limit. The rates
// were measured, and test/largest.py tries them.
import ./config { Files }
import ./previews { Previews }
import ./registry { Registry }

// What the server needs whatever its files are.
const base_cost = 8 << 20

fn cost_of_line(line: [u8]) -> Int { max(25 * line.size, 700) }

// For a heading or a text, beyond the cost of its line.
const surcharge = 400

fn cost_of_listed(line: [u8]) -> Int {
  size = if line.utf8() is none { 4 * line.size } else { line.size }  // It may all be escaped.
  max(13 * size, 800)
}

fn cost_of_saved(branch: Str) -> Int { max(8 * branch.size, 500) }

// Each preview name has its own copy of the zone.
pub fn cost_of_zone(previews: read Previews?, branch_count: Size) -> Int {
  if previews is some(served) { 4 * served.zone.size() * branch_count } else { 0 }
}

pub fn cost_of_files(files: Files, listed: [u8]) -> Int {
  var cost = [files.shared, files.teams, files.people].sum(contents => cost_of_records(contents))
  for line in without_last_newline(listed).split('\n') { cost += cost_of_listed(line) }
  cost
}

fn without_last_newline(contents: [u8]) -> [u8] { contents.strip_suffix("\n") else contents }

// Each heading begins a layer, and a layer keeps the domains above its names.
fn cost_of_records(contents: [u8]) -> Int {
  var cost = 0, domains = Set<[u8]>()
  for line in without_last_newline(contents).split('\n') {
    cost += cost_of_line(line)
    var words = line.words()
    first = words.next() else continue
    if first.starts_with("[") {
      cost += surcharge
      domains = Set()
    }

    second = words.next() else continue
    if second.equals_no_case_ascii("TXT") { cost += surcharge }
    var name = if first == "$zone".bytes { second } else { first }
    while name.cut('.').1 is some(domain) and domains.add(domain) {
      cost += cost_of_line(domain)
      name = domain
    }
  }

  cost
}

// What the saved names will cost once these branches have theirs.
pub fn cost_of_names(saved: Registry, branches: [Text]) -> Int {
  var cost = 0, unsaved = Set<Str>()
  for row in saved.labels.all() { cost += cost_of_saved(row.key()) }
  for branch in branches {
    if saved.label_of(branch) is none and unsaved.add(branch) { cost += cost_of_saved(branch) }
  }

  cost
}

// The least memory limit that accepts files and names of those costs. Even the largest files leave
// some room for names, so that branches can still come and go.
pub fn limit_needed(files: Int, names: Int) -> Int { base_cost + files + max(names, files / 24) }
