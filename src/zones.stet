// The domains that the server knows in full. A name without records doesn't exist if it's in one of
// them, and is otherwise some other server's business.
import ./name { Name }

pub type Zones { pub readonly tops: Set<Name> = Set(), ancestors: Set<Name> = Set() }
  claim every above: Name {
    @ancestors.has(above) == any top in @tops { top.is_under(above) }
  }

pub fn Zones.new() -> Zones { Zones {} }

pub fn Zones.add(edit self, top: Name) {
  @tops.add(top)
  @ancestors.extend(top.ancestors())
}

pub fn Zones.covers(self, name: Name) -> Bool {
  claim result == any top in @tops { name == top or name.is_under(top) }

  @tops.has(name) or name.ancestors().any(above => @tops.has(above))
}

pub fn Zones.has_top_at_or_under(self, name: Name) -> Bool {
  claim result == any top in @tops { top == name or top.is_under(name) }

  @tops.has(name) or @ancestors.has(name)
}
