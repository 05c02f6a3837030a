// Reads shared.txt, which has the zones and the previews' records as well as the shared layer.
import ../layer { Layer }
import ../name { max_label_size }
import ../previews { Previews }
import ../view { Common }
import ../zones { Zones }
import ./lines { BadLine, Problem, for_each_line, lines_of }
import ./records {
  add_record, first_word, has_records_of, max_owner_size, parse_entry, parse_name, problem_with,
  record_on,
}

const max_preview_zone_size = max_owner_size - max_label_size - 1

pub fn parse_shared(contents: [u8]) -> Common fails BadLine {
  claim if succeeds {
    has_records_of(result.shared, lines_of(contents), ["$zone", "$preview"])
  }

  previews = parse_previews(contents)
  var zones = Zones.new(), shared = Layer.new()
  if previews?.zone is some(zone) { zones.add(zone) }
  lines = lines_of(contents)
  for_each_line(lines, (index, line) => {
    invariant has_records_of(shared, lines[..index], ["$zone", "$preview"])

    read_line(line, previews, edit zones, edit shared)
  })

  Common { zones, shared, previews }
}

fn read_line(line: Str, previews: read Previews?, edit zones: Zones, edit shared: Layer)
    fails Problem {
  claim if succeeds {
    if first_word(line).0 is "$zone" | "$preview" {
      identical(shared, old shared)
    } else {
      record_on(line) is some(record) and shared.has_added(old shared, record.0, record.1)
    }
  }

  match first_word(line) {
    ("$zone", top) => zones.add(parse_name(top))
    ("$preview", _) => {}
    (owner, _) => {
      // Such a record would hide some branch's preview from everyone.
      if previews?.zone is some(zone) and parse_name(owner).ancestors().has(zone) {
        fail Problem { reason: "the names under {zone} are kept for previews" }
      }

      add_record(edit shared, line)
    }
  }
}

// Reads just the lines of shared.txt such as "$preview preview.acme.test A 10.0.0.9".
fn parse_previews(contents: [u8]) -> Previews? fails BadLine {
  var found: Previews? = none
  for_each_line(lines_of(contents), (_, line) => {
    ("$preview", rest) = first_word(line) else return
    (word, record) = first_word(rest)
    zone = parse_name(word)
    if zone.size() > max_preview_zone_size {
      fail Problem { reason: "a preview zone has at most {max_preview_zone_size} bytes" }
    }

    if not zone.is_host_name() {
      fail Problem { reason: "`{word}` isn't a host name, so no preview name would be" }
    }

    entry = parse_entry(record)
    if entry is :hidden {
      fail Problem { reason: "previews need a record, and not HIDE" }
    }

    edit previews = found else {
      found = Previews(zone, entry)
      return
    }

    if zone != previews.zone {
      fail Problem { reason: "the preview zone is already {previews.zone}" }
    }

    previews.entry.merge(entry) catch conflict { fail problem_with(word, conflict) }
  })

  found
}
