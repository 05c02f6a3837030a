// Answers a TXT query for _why.NAME, which says where the caller's records for NAME come from.
import ./layer { Record }
import ./name { Name }
import ./query { Type }
import ./reply
import ./upstream { Question }
import ./view { Finding, Source, View, chain_stays_ended, max_aliases }
import ./wire

// With this, the line that names a preview's branch usually fits in a reply without EDNS.
const max_shown_size = 128

// With this, a summary fits in any reply, even one of 512 bytes that has the longest question.
const max_brief_size = 24

// With this, it still does beside the line about upstream's failure.
const max_briefest_size = 10

pub const no_usable_answer = "upstream gave no usable answer"

// An explanation follows the aliases that this question would.
pub fn question_about(name: Name) -> Question { Question { name, type_number: Type.a.number } }

pub fn is_unanswered(view: View, name: Name) -> Bool {
  view.first_awaited(question_about(name)) is not none
}

// If the name's summary or upstream's failure would be left out, the reply has a brief summary and
// that failure in place of all else.
pub fn records(view: View, name: Name, room: Size) -> List<Record> {
  proved require room >= 230

  spec summary = summarize(name, view.findings(name))
  spec brief = summarize_briefly(view, name)
  claim result.has(:text(summary)) or result.has(:text(brief))
  claim if is_unanswered(view, name) { result.has(:text(no_usable_answer)) }

  spec full = fit(lines(view, name), room)
  claim if full.has(:text(summary))
      and (full.has(:text(no_usable_answer)) or not is_unanswered(view, name)) {
    result == full
  } else if is_unanswered(view, name) {
    result == [:text(brief), :text(no_usable_answer), :text(left_out(lines(view, name).size - 2))]
  } else {
    result == [:text(brief), :text(left_out(lines(view, name).size - 1))]
  }

  claim if name.size() <= 253 and room >= 1700 { result.get(1) == :text(summary) }
  claim result.sum(record => wire.record_size(record)) <= room

  all = lines(view, name)
  fitted = fit(all, room)
  failure: List<Record> = if is_unanswered(view, name) { [:text(no_usable_answer)] } else { [] }
  if fitted.has(:text(all[1])) and failure.all(line => fitted.has(line)) { return fitted }
  left_out_count = all.size - 1 - failure.size
  proof smaller_count_is_shorter(left_out_count, 1 << 56)
  [Record.text(summarize_briefly(view, name))] + failure + [Record.text(left_out(left_out_count))]
}

// What a developer whose section has a mistake is told, whatever name they ask about.
pub fn mistake_records(developer: Str, reason: Str, room: Size) -> List<Record> {
  proved require room >= 230
  claim result.sum(record => wire.record_size(record)) <= room
  claim result is [:text(first), :text(second)]
    and tells_of_mistake(first, second, developer, reason)

  // The smallest replies show less of the name, to leave room for the reason.
  greeting = greet_with_mistake(developer, min(max_shown_size, room - 200))
  left = room - reply.text_record_size(greeting)
  [:text(greeting), :text(without_middle(reason, reply.max_text_in(left)))]
}

// However small the reply, this much of the name and the reason is shown.
pub spec fn tells_of_mistake(first: Str, second: Str, developer: Str, reason: Str) -> Bool {
  (any name_size in 30..=128 { first == greet_with_mistake(developer, name_size) })
    and (second == reason
      or (reason.size > 128 and second.size >= 60 and second.bytes[..60] == reason.bytes[..60]))
}

fn greet_with_mistake(developer: Str, name_size: Size) -> Text {
  "you are {short(developer, name_size)}, and your section has a mistake"
}

// A reason may quote a long word before it says what's wrong with it, so both ends are kept.
fn without_middle(reason: Str, max_size: Size) -> Text {
  if reason.size <= max_size { return reason }
  half = (max_size - 3) / 2
  "{reason.first_bytes(half)}...{reason.last_bytes(half)}"
}

// The lines that say which layers are involved come before any record, in case not all of them fit.
pub fn lines(view: View, name: Name) -> List<Text> {
  claim result.size >= 2
    and result[0] == describe_view(view)
    and result[1] == summarize(name, view.findings(name))

  // Those two stay short, whatever is in the files.
  claim result.size >= 2 and result[0].size + result[1].size <= name.size() + 1000

  claim if is_unanswered(view, name) { result.get(2) == no_usable_answer }

  // Every name that the aliases lead to is explained too.
  claim every reached in follow_aliases(view, name).names {
    result.has(summarize(reached, view.findings(reached)))
      and every line in list_records(reached, view.findings(reached)) { result.has(line) }
  }

  chain = follow_aliases(view, name)
  var summaries: List<Text> = [describe_view(view)]
  var details = List<Text>()
  for done, reached in chain.names {
    invariant every earlier in chain.names[..done] {
      summaries.has(summarize(earlier, view.findings(earlier)))
        and every line in list_records(earlier, view.findings(earlier)) { details.has(line) }
    }

    findings = view.findings(reached)
    summaries.push(summarize(reached, findings))
    details.append(list_records(reached, findings))
  }

  if chain.is_too_long {
    summaries.push("the aliases form a loop, or there are more than {max_aliases}")
  }

  if is_unanswered(view, name) { summaries.insert(2, no_usable_answer) }
  summaries + details
}

// A name, and each other one that its aliases lead to.
data Chain { names: List<Name>, is_too_long: Bool }

fn follow_aliases(view: View, name: Name) -> Chain {
  claim result.names.first() == name
  claim every count, reached in result.names { view.after_aliases(name, count) == reached }
  claim every count in 0..=16 {
    if view.after_aliases(name, count) is some(reached) { result.names.has(reached) }
  }

  // That's just when a query that follows them gets SERVFAIL.
  claim result.is_too_long == (view.after_aliases(name, 17) is not none)

  var names: List<Name> = [name]
  loop {
    invariant every at in 1..names.size {
      view.visible_entry(names[at - 1]) is some(:alias(next)) and next == names[at]
    }

    proof chain_stays_ended(view, name, names.size, 17)
    current = names.last() else panic("the chain starts with the name that was asked about")
    findings = view.findings(current)
    some(:alias(target)) = findings.first()?.entry else return Chain { names, is_too_long: false }
    proof if names.has(target) { loop_never_ends(view, name, names, 17) }
    if names.has(target) or names.size > max_aliases { return Chain { names, is_too_long: true } }
    names.push(target)
  }
}

proof fn loop_never_ends(view: View, name: Name, names: [Name], most: Int) {
  require names.has(name)
  require every member in names {
    view.visible_entry(member) is some(:alias(target)) and names.has(target)
  }

  claim every count in 0..=most {
    view.after_aliases(name, count) is some(reached) and names.has(reached)
  }

  if most > 0 { loop_never_ends(view, name, names, most - 1) }
}

pub fn summarize(name: Name, findings: [Finding]) -> Text {
  claim if findings.size <= 4 { result.size <= name.size() + 640 }

  "{name} {describe_findings(findings, max_shown_size)}"
}

pub fn summarize_briefly(view: View, name: Name) -> Text {
  claim result.size <= if is_unanswered(view, name) { 108 } else { 150 }

  owner_size = if is_unanswered(view, name) { max_briefest_size } else { max_brief_size }
  "it {describe_findings(view.findings(name), owner_size)}"
}

fn describe_findings(findings: [Finding], owner_size: Size) -> Text {
  claim if findings.size <= 4 { result.size <= 33 + 4 * (12 + owner_size) }
  claim if findings.size < 4 or (findings.size == 4 and findings[2].source is :shared) {
    result.size <= 39 + 3 * (12 + owner_size)
  }

  [used, ..] = findings else return "isn't in any layer"
  hidden = findings[1..].map(finding => describe_source(finding.source, owner_size))
  hides = if hidden.is_empty() { "nothing" } else { hidden.join(" and ") }
  "comes from {describe_source(used.source, owner_size)}, and hides {hides}"
}

fn list_records(name: Name, findings: [Finding]) -> List<Text> {
  // Each layer's records are listed under that layer, and only the first is said to be used.
  claim every line: Text {
    result.has(line) == any index, finding in findings {
      any record in describe_records(finding) {
        line == record_line(index == 0, finding.source, name, record)
      }
    }
  }

  var listed = List<Text>()
  for index, finding in findings {
    for record in describe_records(finding) {
      listed.push(record_line(index == 0, finding.source, name, record))
    }
  }

  listed
}

fn record_line(is_used: Bool, source: Source, name: Name, record: Str) -> Text {
  verb = if is_used { "used" } else { "hid" }
  "{verb} {describe_source(source)}: {name} {record}"
}

// The server has no TCP for a client to fall back on, so an explanation is never marked as
// truncated. It has the lines that fit in `room` bytes, and says how many others there are.
pub fn fit(lines: [Text], room: Size) -> List<Record> {
  // No line is made up, or left out without being counted.
  claim if lines.sum(line => reply.text_record_size(line)) <= room {
    result.size == lines.size and every at, line in lines { result[at] == :text(line) }
  } else {
    result.last() == :text(left_out(lines.size - (result.size - 1)))
      and every record in result[..result.size - 1] { record is :text(line) and lines.has(line) }
  }

  claim if room >= 100 { result.sum(record => wire.record_size(record)) <= room }

  // Later lines never take the place of the first two, or of the third.
  spec is_start_kept = lines.size >= 2
    and reply.text_record_size(lines[0]) + reply.text_record_size(lines[1]) + 100 <= room
  claim if is_start_kept {
    result.size >= 2 and result[0] == :text(lines[0]) and result[1] == :text(lines[1])
  }

  spec is_third_kept = lines.size >= 3
    and reply.text_record_size(lines[0])
        + reply.text_record_size(lines[1])
        + reply.text_record_size(lines[2])
        + 100
      <= room
  claim if is_third_kept { result.get(2) == :text(lines[2]) }

  if lines.sum(line => i128(reply.text_record_size(line))) <= room {
    return lines.map(line => :text(line))
  }

  var records = List<Record>(), left = room - reply.text_record_size(left_out(lines.size))
  for at, line in lines {
    invariant if room >= 100 { left >= 0 }
    invariant if records.size == at {
      records.sum(record => wire.record_size(record))
        == lines[..at].sum(kept => reply.text_record_size(kept))
    }

    invariant records.size <= at
      and records.sum(record => wire.record_size(record))
          + left
          + reply.text_record_size(left_out(lines.size))
        == room

    invariant if is_start_kept {
      every kept in 0..min(at, 2) { records.get(kept) == :text(lines[kept]) }
    }

    invariant if is_third_kept and at >= 3 { records.get(2) == :text(lines[2]) }

    size = reply.text_record_size(line)
    if size <= left {
      records.push(:text(line))
      left -= size
    }
  }

  proof smaller_count_is_shorter(lines.size - records.size, lines.size)
  prove if room >= 100 {
    left_out(lines.size - records.size).size <= left_out(lines.size).size
  }

  records.push(:text(left_out(lines.size - records.size)))
  records
}

fn left_out(count: Int) -> Text {
  "{count.with_noun("line", "lines")} didn't fit in this reply"
}

proof fn smaller_count_is_shorter(smaller: Size, larger: Size) {
  require smaller <= larger

  claim decimal(smaller).size <= decimal(larger).size
  claim decimal_with_commas(smaller).size <= decimal_with_commas(larger).size

  if smaller >= 10 { smaller_count_is_shorter(smaller / 10, larger / 10) }
  if smaller >= 1000 { smaller_count_is_shorter(smaller / 1000, larger / 1000) }
}

fn describe_view(view: View) -> Text {
  match (view.personal, view.team) {
    (some(personal), some(team)) => "you are {short(personal.owner)}, in team {short(team.owner)}"
    (some(personal), none) => "you are {short(personal.owner)}, in no team"
    (none, _) => "your address isn't a developer's, so you see no overrides"
  }
}

fn describe_source(source: Source, owner_size: Size = max_shown_size) -> Text {
  claim result.size <= 12 + owner_size

  match source {
    :personal(developer) => "personal {short(developer, owner_size)}"
    :team(team) => "team {short(team, owner_size)}"
    :shared => "shared"
    :preview(branch) => "branch {short(branch, owner_size)}"
    :upstream => "upstream"
  }
}

// A developer's, a team's or a branch's name can be longer than a whole reply.
fn short(owner: Str, max_size: Size = max_shown_size) -> Text {
  if owner.size <= max_size { owner } else { "{owner.first_bytes(max_size)}..." }
}

// As it's written in the configuration, without the name.
fn describe_records(finding: Finding) -> List<Text> {
  entry = finding.entry else return []
  match entry {
    :records(records) => records.map(record => describe_record(record))
    :alias(target) => ["CNAME {target}"]
    :hidden if finding.source is :upstream => []  // Its NXDOMAIN isn't a record.
    :hidden => ["HIDE"]
  }
}

fn describe_record(record: Record) -> Text {
  match record {
    :address(address) => if address is :v4(_) { "A {address}" } else { "AAAA {address}" }
    :text(text) => "TXT {text}"
    :other(type_number, _) => "TYPE{type_number}"
  }
}
