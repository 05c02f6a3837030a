// Decides whose each address in people.txt is, whatever other mistakes its section has.
import addr { Addr }
import ../directory { Developer }
import ./lines { BadLine, Mistake, Section, is_blank_or_comment }
import ./person { AddressLine, address_line, address_on, is_address_line, team_in }

pub fn list_developers(sections: Map<Text, Section>) -> Map<Addr, Frozen<Developer>> fails Mistake {
  claim if succeeds {
    every owner, section in sections { is_assigned(result, owner, section.lines) }
  }

  claim if succeeds {
    every address, developer in result { is_from(sections, address, developer) }
  }

  claim if fails {
    any owner, section in sections {
      not are_addresses_together(section.lines) or any other, theirs in sections {
        other != owner and any address: Addr {
          gives(section.lines, address) and gives(theirs.lines, address)
        }
      }
    }
  }

  var developers = Map<Addr, Frozen<Developer>>()
  for owner, section in sections {
    invariant every other, done in sections {
      _rest.has(other) or is_assigned(developers, other, done.lines)
    }

    invariant every address, listed in developers {
      is_from(sections, address, listed) and not _rest.has(listed.name)
    }

    developer = Frozen.of(Developer { name: owner, team: team_in(section.lines) })
    {
      check_addresses_are_together(section.lines)
      assign_addresses(edit developers, addresses_in(section.lines), developer)
    } catch bad {
      fail bad.in_file(:people, section.start)
    }
  }

  developers
}

// Addresses that are apart may be those of two developers, who mustn't share their overrides.
fn check_addresses_are_together(lines: [[u8]]) fails BadLine {
  claim succeeds == are_addresses_together(lines)

  var has_begun = false, has_ended = false
  for index, line in lines {
    // An address line can only break this once the run of them has ended.
    invariant are_addresses_together(lines[..index])
    invariant has_begun == any first in 0..index { is_address_line(lines[first]) }
    invariant has_ended == any other in 0..index {
      not (is_address_line(lines[other]) or is_blank_or_comment(lines[other]))
        and any first in 0..other { is_address_line(lines[first]) }
    }

    if address_line(line) is not none {
      if has_ended {
        fail BadLine {
          index,
          reason: "this $address is apart from the one above, so a heading may be missing",
        }
      }

      has_begun = true
    } else if has_begun and not is_blank_or_comment(line) {
      has_ended = true
    }
  }
}

// Where and how a section lists an address, for the mistake if another section has it too.
data AddressListing { index: Size, line: AddressLine }

// Each address that can be read, whatever mistakes are around it.
fn addresses_in(lines: [[u8]]) -> Map<Addr, AddressListing> {
  claim has_addresses_of(result, lines)

  var addresses = Map<Addr, AddressListing>()
  for index, line in lines {
    invariant has_addresses_of(addresses, lines[..index])

    if address_line(line) is some(given) and given.address() is some(address) {
      _ = addresses.get_or_insert(address.unmapped(), AddressListing { index, line: given })
    }
  }

  addresses
}

// Fails if one of them is already another developer's.
fn assign_addresses(
  edit developers: Map<Addr, Frozen<Developer>>,
  addresses: Map<Addr, AddressListing>,
  developer: Frozen<Developer>,
) fails BadLine {
  claim if fails {
    any address, _ in addresses { (old developers).has(address) }
  }

  claim if succeeds {
    every address: Addr {
      if addresses.has(address) {
        developers.get(address) == developer and not (old developers).has(address)
      } else {
        developers.get(address) == (old developers).get(address)
      }
    }
  }

  for address, listing in addresses {
    if developers.get(address) is some(other) {
      fail BadLine {
        index: listing.index,
        reason: "{listing.line.word().utf8_lossy()} already belongs to {other.name}",
      }
    }

    developers[address] = developer
  }
}

pub spec fn are_addresses_together(lines: [[u8]]) -> Bool {
  every last in 0..lines.size {
    every between in 0..last {
      every first in 0..between {
        if is_address_line(lines[first]) and is_address_line(lines[last]) {
          is_address_line(lines[between]) or is_blank_or_comment(lines[between])
        }
      }
    }
  }
}

pub spec fn gives(lines: [[u8]], address: Addr) -> Bool {
  any line in lines { address_on(line) == address }
}

spec fn has_addresses_of(addresses: Map<Addr, AddressListing>, lines: [[u8]]) -> Bool {
  every address: Addr { addresses.has(address) == gives(lines, address) }
}

spec fn is_assigned(developers: Map<Addr, Frozen<Developer>>, owner: Text, own: [[u8]]) -> Bool {
  are_addresses_together(own) and every address: Addr {
    if gives(own, address) { developers.get(address)?.name == owner }
  }
}

spec fn is_from(sections: Map<Text, Section>, address: Addr, developer: Developer) -> Bool {
  sections.get(developer.name) is some(section)
    and gives(section.lines, address)
    and developer.team == team_in(section.lines)
}
