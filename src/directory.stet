// Everything that was loaded, and the choice of a view for each caller.
import addr { Addr }
import ./config/lines { Mistake }
import ./view { Common, Fetched, Overrides, View }

pub data Developer { name: Text, team: Text? }

pub data Directory {
  common: Common,
  teams: Map<Text, Overrides>,
  personal: Map<Text, Overrides>,  // by the developer's name
  mistakes: Map<Text, Mistake>,    // the first of each developer who has one in place of a layer
  // By each of their addresses, with IPv4 in its plain form. A developer's addresses share one
  // copy, since a name can be long.
  developers: Map<Addr, Frozen<Developer>>,
}

// A developer whose section has a mistake has no view, so no layer's records can reach them. Nor
// can the mistake's line number, which depends on other people's lines.
pub type Standing = served(View) | mistaken(developer: Str, reason: Str)

// A caller whose address isn't a developer's sees no overrides.
pub fn Directory.standing_of(self, caller: Addr, upstream: read Fetched? = none) -> Standing {
  claim if result is :served(view) {
    identical(view.common, @common) and identical(view.upstream, upstream)
  }

  claim if @developers.get(caller.unmapped()) is some(listed) {
    if @mistakes.get(listed.name) is some(first) {
      result is :mistaken(name, reason) and name == listed.name and reason == first.reason
    } else {
      result is :served(view)
        and identical(view.personal, @personal.get(listed.name))
        and if listed.team is some(team) {
          identical(view.team, @teams.get(team))
        } else {
          view.team is none
        }
    }
  } else {
    result is :served(view) and view.personal is none and view.team is none
  }

  developer =
    @developers.get(caller.unmapped()) else return :served(View { common: @common, upstream })
  if @mistakes.get(developer.name) is some(mistake) {
    return :mistaken(developer.name, mistake.reason)
  }

  :served(View {
    common: @common,
    team: if developer.team is some(team) { @teams.get(team) } else { none },
    personal: @personal.get(developer.name),
    upstream,
  })
}

pub fn Directory.preview_listing(self) -> Text { @common.previews?.listing() else "" }
