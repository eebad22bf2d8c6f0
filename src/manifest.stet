// What a caller asks for: the limit, and the teams, components and features that compete for it.

import json { Json }

pub type ByteCount = Int where it >= 0
pub type Priority = Int where it >= 0

pub data Manifest {
  limit: ByteCount,
  teams: List<Team>,
  components: List<Component>,
  features: List<Feature>,
}

pub data Team { name: Text, allowance: ByteCount }

// `needs` names other components, which ship whenever this one does.
pub data Component { name: Text, size: ByteCount, needs: List<Text> = [] }

// A feature has no size of its own. Its code is one of the components that it `needs`.
pub data Feature {
  name: Text,
  team: Text,
  priority: Priority,
  needs: List<Text>,
  required: Bool = false,     // whether every plan has to include it
  formerly: List<Text> = [],  // the names that it had in earlier releases
}

// All that's used of an earlier plan: the features that it included, in its order.
pub data PreviousPlan { included: List<Text> }

pub Manifest is Json
pub PreviousPlan is Json

pub type Kind = team | component | feature

// Why there's no plan. The last two cases are for valid input for which no start stands. The
// features `in_the_way` fit in their own teams' allowances and go in, best first, after the
// required ones alone, and the last of them passes the limit.
pub type Problem =
  | repeated_name(kind: Kind, name: Text)
  | shared_former_name(name: Text)
  | reused_name(name: Text)
  | unknown_team(feature: Text, team: Text)
  | unknown_component(kind: Kind, name: Text, component: Text)
  | allowances_over_limit
  | sizes_too_large
  | repeated_in_previous(feature: Text)
  | required_over_limit(size: Int, limit: Int)
  | required_over_allowances(teams: List<Overrun>, in_the_way: List<Text>)

// How far a team's charge for the required features alone is over its allowance.
pub data Overrun { team: Text, bytes: Int }

pub Problem is Shown {
  fn text(self) -> Text {
    match self {
      :repeated_name(kind, name) => "two {kind.name}s are named {json.quote(name)}"
      :shared_former_name(name) => "two features were formerly named {json.quote(name)}"
      :reused_name(name) =>
        "a feature is named {json.quote(name)}, which another lists as a former name"
      :unknown_team(feature, team) =>
        "feature {json.quote(feature)} belongs to the unknown team {json.quote(team)}"
      :unknown_component(kind, name, component) =>
        "{kind.name} {json.quote(name)} needs the unknown component {json.quote(component)}"
      :allowances_over_limit => "the teams' allowances add up to more than the limit"
      :sizes_too_large => "the components' sizes add up to more than {Int.max_value()} bytes"
      :repeated_in_previous(feature) => "the previous plan includes {json.quote(feature)} twice"
      :required_over_limit(size, limit) =>
        "the required features take {size} bytes, and the limit is {limit}"
      :required_over_allowances(teams, in_the_way) => {
        overruns = teams.map(each => each.describe()).join(", ")
        names = in_the_way.map(name => json.quote(name)).join(", ")
        "the required features can't borrow enough: {overruns}; in the way: {names}"
      }
    }
  }
}

fn Overrun.describe(self) -> Text {
  "team {json.quote(@team)} is {@bytes} {if @bytes == 1 { "byte" } else { "bytes" }} over its allowance"
}
