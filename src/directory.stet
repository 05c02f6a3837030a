// Everything that was loaded, and the choice of a view for each caller.
import addr { Addr }
import ./view { Common, Overrides, View }

pub data Developer { name: Text, team: Text? }

pub data Directory {
  common: Common,
  teams: Map<Text, Overrides>,
  personal: Map<Text, Overrides>,    // by the developer's name
  developers: Map<Addr, Developer>,  // by each of their addresses, with IPv4 in its plain form
}

// A caller whose address isn't a developer's sees no overrides.
pub fn Directory.view_for(self, caller: Addr) -> View {
  claim identical(result.common, @common)
  claim if @developers.get(caller.unmapped()) is some(listed) {
    identical(result.personal, @personal.get(listed.name))
      and if listed.team is some(team) {
        identical(result.team, @teams.get(team))
      } else {
        result.team is none
      }
  } else {
    result.personal is none and result.team is none
  }

  developer = @developers.get(caller.unmapped()) else return View { common: @common }
  View {
    common: @common,
    team: if developer.team is some(team) { @teams.get(team) } else { none },
    personal: @personal.get(developer.name),
  }
}

pub fn Directory.preview_listing(self) -> Text { @common.previews?.listing() else "" }
