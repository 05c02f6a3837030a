// Draws the lines of developers' sections, right and wrong, and checks whom their mistakes reach.
// load.tests makes mistakes under a running server.
import ./client { a, aaaa, any_type, query_for, records_of, summary, txt }
import ./directory { Directory }
import ./fixture { parse_files, reply_from }

// `reason` is what's wrong with the line wherever it stands. ~ stands for a byte that isn't UTF-8.
table Line      | text: Str           | reason: Str {
  blank         | ""                  | ""
  comment       | "# mine"            | ""
  record        | "www.z A 127.0.0.1" | ""
  alias         | "api.z CNAME www.z" | ""
  hide          | "www.z HIDE"        | ""
  team          | "$team web"         | ""
  unknown_team  | "$team wbe"         | "teams.txt has no [wbe]"
  typo          | "www.z A 127.0.0.l" | "`127.0.0.l` isn't an IPv4 address"
  zone          | "$zone y"           | "`$zone` isn't a domain name"
  latin_text    | "note.z TXT caf~"   | "this line isn't UTF-8"
  latin_comment | "# caf~"            | "this line isn't UTF-8"
}

// A developer's lines, on either side of their address.
data Section { before: List<Line> = [], after: List<Line> = [] }

fn Section.first_mistake(self) -> Str? {
  lines = @before + @after
  for index, line in lines {
    earlier = lines[..index]
    if line is :team | :unknown_team and earlier.has(:team) {
      return "a developer has only one team"
    }

    if (line is :hide and earlier.has(:record)) or (line is :record and earlier.has(:hide)) {
      return "`www.z` can't have CNAME or HIDE beside another record"
    }

    if not line.reason.is_empty() { return line.reason }
  }

  none
}

fn text_of(lines: [Line]) -> Text { lines.map(line => "{line.text}\n").join("") }

// Developer n is at the address 0.0.0.n.
fn directory_of(sections: [Section]) -> Directory {
  var people = ""
  for n, section in sections {
    people.add("[dev{n}]\n{text_of(section.before)}$address 0.0.0.{n}\n{text_of(section.after)}")
  }

  parse_files(
    shared: "$zone z\nwww.z A 10.0.0.1\napi.z A 10.0.0.2",
    teams: "[web]\napi.z A 10.1.0.2",
    people: people.bytes.replace("~", [0xE9]),
  )
}

fn reply_to(directory: Directory, caller: Int, name: Str, type_number: u16) -> List<u8> {
  reply_from(directory, :v4(u32(caller)), query_for(name, type_number))
}

const names: List<Text> = ["www.z", "api.z", "note.z", "z", "y"]

test "no lines under other headings change a byte of my replies" (sections: [Section; 3]) {
  together = directory_of(sections)
  for caller in 0..=3 {  // The last is a stranger.
    alone = directory_of(List.filled_by(3, n => if n == caller { sections[n] } else { Section {} }))
    for name in names {
      for (asked, type_number) in [(name, a), ("_why.{name}", txt)] {
        expect reply_to(together, caller, asked, type_number)
          == reply_to(alone, caller, asked, type_number)
      }
    }
  }
}

test "with a mistake I get no records, and am told my first one" (sections: [Section; 2]) {
  directory = directory_of(sections)
  for caller, section in sections {
    reason = section.first_mistake() else {
      expect summary(reply_to(directory, caller, "z", a)) == "NOERROR"
      continue
    }

    for name in names {
      for type_number in [a, aaaa, txt, any_type] {
        expect summary(reply_to(directory, caller, name, type_number)) == "SERVFAIL"
      }

      expect summary(reply_to(directory, caller, "_why.{name}", a)) == "SERVFAIL"
      expect records_of(reply_to(directory, caller, "_why.{name}", txt)) == [
        "_why.{name} TXT you are dev{caller}, and your section has a mistake",
        "_why.{name} TXT {reason}",
      ]
    }
  }
}

const written_addresses: List<Text> = ["0.0.0.1", "::ffff:0.0.0.1"]
const separators: List<Text> = [" ", "\t", "#", " # ", " 0.0.0.2", "\t0.0.0.3 "]

test "whatever follows my address, I'm no stranger, and it lists nobody else" (drawn: List<u8>) {
  rest = drawn.filter(byte => byte != '\n')
  for address in written_addresses {
    for separator in separators {
      after = concat([separator, rest])
      directory = parse_files(shared: "www.z A 10.0.0.1", people: concat([
        "[ann]\n$address {address}",
        after,
        "\nwww.z A 127.0.0.1\n[bob]\n$address 0.0.0.2\nwww.z A 127.0.0.2",
      ]))

      anns = if after.trim().is_empty() { "NOERROR, www.z A 127.0.0.1" } else { "SERVFAIL" }
      expect [1, 2, 3].map(caller => summary(reply_to(directory, caller, "www.z", a)))
        == [anns, "NOERROR, www.z A 127.0.0.2", "NOERROR, www.z A 10.0.0.1"]
    }
  }
}
