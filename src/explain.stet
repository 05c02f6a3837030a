// Answers a TXT query for _why.NAME, which says where the caller's records for NAME come from.
import ./layer { Entry, Record }
import ./name { Name }
import ./reply
import ./view { Source, View, max_aliases }

pub const label = "_why"

// With this, the line that names a preview's branch usually fits in a reply without EDNS.
const max_shown_size = 128

// The lines that say which layers are involved come before any record, in case not all of them fit.
pub fn lines(view: View, name: Name) -> List<Text> {
  var summaries: List<Text> = [describe_view(view)]
  var details = List<Text>()
  var names: List<Name> = [name]
  loop {
    current = names.last() else panic("the chain starts with the name that was asked about")
    findings = view.findings(current)
    [used, ..] = findings[..] else {
      summaries.push("{current} isn't in any layer")
      break
    }

    hidden = findings[1..].map(finding => describe_source(finding.source))
    hides = if hidden.is_empty() { "nothing" } else { hidden.join(" and ") }
    summaries.push("{current} comes from {describe_source(used.source)}, and hides {hides}")
    for index, finding in findings {
      verb = if index == 0 { "used" } else { "hid" }
      for record in describe_entry(finding.entry) {
        details.push("{verb} {describe_source(finding.source)}: {current} {record}")
      }
    }

    :alias(target) = used.entry else break
    if names.has(target) or names.size > max_aliases {
      summaries.push("the aliases form a loop, or there are more than {max_aliases}")
      break
    }

    names.push(target)
  }

  summaries + details
}

// The server has no TCP for a client to fall back on, so an explanation is never marked as
// truncated. It has the lines that fit in `room` bytes, and says how many others there are.
pub fn fit(lines: [Text], room: Size) -> List<Record> {
  if lines.sum(line => i128(reply.text_record_size(line))) <= room {
    return lines.map(line => :text(line))
  }

  var records = List<Record>(), left = room - reply.text_record_size(left_out(lines.size))
  for line in lines {
    size = reply.text_record_size(line)
    if size <= left {
      records.push(:text(line))
      left -= size
    }
  }

  records.push(:text(left_out(lines.size - records.size)))
  records
}

fn left_out(count: Int) -> Text {
  "{count.with_noun("line", "lines")} didn't fit in this reply"
}

fn describe_view(view: View) -> Text {
  match (view.personal, view.team) {
    (some(personal), some(team)) => "you are {short(personal.owner)}, in team {short(team.owner)}"
    (some(personal), none) => "you are {short(personal.owner)}, in no team"
    (none, _) => "your address isn't a developer's, so you see no overrides"
  }
}

fn describe_source(source: Source) -> Text {
  match source {
    :personal(developer) => "personal {short(developer)}"
    :team(team) => "team {short(team)}"
    :shared => "shared"
    :preview(branch) => "branch {short(branch)}"
  }
}

// A developer's, a team's or a branch's name can be longer than a whole reply.
fn short(owner: Str) -> Text {
  if owner.size <= max_shown_size { owner } else { "{owner.first_bytes(max_shown_size)}..." }
}

// As it's written in the configuration, without the name.
fn describe_entry(entry: Entry) -> List<Text> {
  match entry {
    :records(records) => records.map(record => describe_record(record))
    :alias(target) => ["CNAME {target}"]
    :hidden => ["HIDE"]
  }
}

fn describe_record(record: Record) -> Text {
  match record {
    :address(address) => if address is :v4(_) { "A {address}" } else { "AAAA {address}" }
    :text(text) => "TXT {text}"
  }
}
