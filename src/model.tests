// Compares the whole path, from the files' text to a reply's bytes, with a plain model of the
// layers.
import ./client { a, any_type, query_for, records_of, summary, txt, with_edns }
import ./directory { Directory }
import ./fixture { parse_files, reply_from }
import ./reply_cache { ReplyCache }
import ./stand_in { Exchange, exchange, exchange_at }

// With so few of each, generated lines often override each other.
type Site = red | green | blue
type Owner = everyone | web | ops | ann | bob | cy
type Value = address(u8) | text(Bool) | alias(Site) | hidden

data Line { owner: Owner, site: Site, value: Value }

// Ann and Bob are in the team web, and Cy is in none. The last caller is a stranger.
const layers_by_caller: List<List<Owner>> = [
  [:ann, :web, :everyone],
  [:bob, :web, :everyone],
  [:cy, :everyone],
  [:everyone],
]

fn Line.text(self) -> Text {
  record: Text = match @value {
    :address(last) => "A 10.0.0.{last}"
    :text(flag) => "TXT {flag}"
    :alias(target) => "CNAME {target.name}.z"
    :hidden => "HIDE"
  }

  "{@site.name}.z {record}"
}

// Drops repeats, and the lines that would make the configuration invalid.
fn consistent(lines: [Line]) -> List<Line> {
  var kept = List<Line>()
  for line in lines {
    beside = kept.filter(other => other.owner == line.owner and other.site == line.site)
    can_share = (beside + [line]).all(other => other.value is :address(_) | :text(_))
    if beside.is_empty() or can_share { kept.push_unique(line) }
  }

  kept
}

fn directory_of(lines: [Line], zone: Str = "z") -> Directory {
  parse_files(
    shared: "$zone {zone}\n{section(lines, :everyone)}",
    teams: "[web]\n{section(lines, :web)}\n[ops]\n{section(lines, :ops)}",
    people: """
      [ann]\n$address 0.0.0.0\n$team web\n{section(lines, :ann)}
      [bob]\n{section(lines, :bob)}\n$team web\n$address 0.0.0.1
      [cy]\n$address 0.0.0.2\n{section(lines, :cy)}
      """,
  )
}

fn section(lines: [Line], owner: Owner) -> Text {
  lines.filter(line => line.owner == owner).map(line => line.text()).join("\n")
}

// The lines about a site that a caller can see, from the highest layer down.
fn stacked(lines: [Line], caller: Int, site: Site) -> List<Line> {
  layers_by_caller[caller].flat_map(
    owner => lines.filter(line => line.owner == owner and line.site == site)
  )
}

fn expected_summary(lines: [Line], caller: Int, start: Site) -> Text {
  var site = start, records = ""

  // With three sites, a third alias has to close a loop.
  for _ in 0..3 {
    stack = stacked(lines, caller, site)
    top = stack.first() else return "NXDOMAIN{records}"
    match top.value {
      :hidden => return "NXDOMAIN{records}"
      :alias(target) => {
        records.add(", {top.text()}")
        site = target
      }
      :address(_) | :text(_) => {
        for line in stack {
          if line.owner == top.owner and line.value is :address(_) {
            records.add(", {line.text()}")
          }
        }

        return "NOERROR{records}"
      }
    }
  }

  "SERVFAIL"
}

fn reply_to(directory: Directory, caller: Int, name: Str, type_number: u16) -> List<u8> {
  reply_from(directory, :v4(u32(caller)), with_edns(query_for(name, type_number), 4096))
}

test "every caller's answers are the model's" (generated: List<Line>) {
  lines = consistent(generated)
  directory = directory_of(lines)
  for caller in 0..layers_by_caller.size {
    for site in Site.all {
      expect summary(reply_to(directory, caller, "{site.name}.z", a))
        == expected_summary(lines, caller, site)
    }
  }
}

fn layer_name(owner: Owner) -> Text {
  match owner {
    :everyone => "shared"
    :web | :ops => "team {owner.name}"
    :ann | :bob | :cy => "personal {owner.name}"
  }
}

test "an explanation lists exactly the records that were used and hidden" (generated: List<Line>) {
  lines = consistent(generated.first_items(40))  // so that every line fits in the reply
  directory = directory_of(lines)
  for caller in 0..layers_by_caller.size {
    stack = stacked(lines, caller, :red)
    expected = stack.map(line => {
      verb = if line.owner == stack[0].owner { "used" } else { "hid" }
      "_why.red.z TXT {verb} {layer_name(line.owner)}: {line.text()}"
    })

    explained = records_of(reply_to(directory, caller, "_why.red.z", txt))
    expect explained.filter(record => record.contains(": red.z ")) == expected
  }
}

test "an explanation's summary names the model's layers, in order" (generated: List<Line>) {
  lines = consistent(generated)
  directory = directory_of(lines)
  for caller, layers in layers_by_caller {
    having = layers.filter(owner => lines.any(line => line.owner == owner and line.site == :red))
    expected: Text = match having.map(layer_name)[..] {
      [] => "isn't in any layer"
      [top] => "comes from {top}, and hides nothing"
      [top, second] => "comes from {top}, and hides {second}"
      [top, second, third, ..] => "comes from {top}, and hides {second} and {third}"
    }

    expect records_of(reply_to(directory, caller, "_why.red.z", txt))[1]
      == "_why.red.z TXT red.z {expected}"
  }
}

test "removing Ann's lines changes no byte of anyone else's replies" (generated: List<Line>) {
  lines = consistent(generated)
  with_ann = directory_of(lines)
  without_ann = directory_of(lines.filter(line => line.owner != :ann))
  for caller in 1..layers_by_caller.size {
    for name in ["red.z", "green.z", "z", "_why.red.z"] {
      expect reply_to(with_ann, caller, name, txt) == reply_to(without_ann, caller, name, txt)
    }
  }
}

// Only blue is in a zone here. Each of the upstream's lines is written as if it were shared.
data World { mine: List<Line>, upstream: List<Line> }

fn World.of(generated: [Line], theirs: [(Site, Value)]) -> World {
  upstream = theirs
    .filter(it => it.1 is not :hidden)
    .map(it => Line { owner: :everyone, site: it.0, value: it.1 })

  // With few lines, sites are often left to upstream. With any number, they'd all be overridden.
  World {
    mine: consistent(generated.first_items(6)),
    upstream: consistent(upstream.first_items(20)),
  }
}

fn World.is_left_to_upstream(self, caller: Int, site: Site) -> Bool {
  site is not :blue and stacked(@mine, caller, site).is_empty()
}

fn World.ask(self, caller: Int, name: Str, type_number: u16) -> Exchange {
  datagram = with_edns(query_for(name, type_number), 4096)
  exchange(directory_of(@mine, "blue.z"), :v4(u32(caller)), datagram, section(@upstream, :everyone))
}

test "with an upstream, every caller's answers are the model's" (
  generated: List<Line>,
  theirs: List<(Site, Value)>,
) {
  world = World.of(generated, theirs)
  for caller in 0..layers_by_caller.size {
    var lines = world.mine + world.upstream.filter(it => world.is_left_to_upstream(caller, it.site))
    if stacked(lines, caller, :blue).is_empty() {
      // A zone's top exists.
      lines.push(Line { owner: :everyone, site: :blue, value: :text(true) })
    }

    for site in Site.all {
      sent = world.ask(caller, "{site.name}.z", a)
      expect summary(sent.reply) == expected_summary(lines, caller, site)
      expect sent.asked_upstream.all(asked => {
        Site.all.any(it => asked == "{it.name}.z" and world.is_left_to_upstream(caller, it))
      })
    }
  }
}

test "Ann's lines change nothing that anyone else asks upstream or gets from it" (
  generated: List<Line>,
  theirs: List<(Site, Value)>,
) {
  with_ann = World.of(generated, theirs)
  without_ann = World { ..with_ann, mine: with_ann.mine.filter(line => line.owner != :ann) }
  for caller in 1..layers_by_caller.size {
    for (name, type_number) in [("red.z", a), ("green.z", txt), ("_why.red.z", txt)] {
      expect with_ann.ask(caller, name, type_number) == without_ann.ask(caller, name, type_number)
    }
  }
}

type Caller = Int where 0 <= it < 4
type Asking = address | all_types | why

// The layers are edited, some time passes, and then someone asks.
data Step { mine: List<Line>, wait_tenths: u8, caller: Caller, site: Site, asking: Asking }

test "while upstream doesn't change, remembering changes no reply, whoever asked or edited" (
  steps: List<Step>,
  theirs: List<(Site, Value)>,
) {
  var cache = ReplyCache.new(), time = 0s
  for step in steps.first_items(20) {
    world = World.of(step.mine, theirs)
    (name, type_number) = match step.asking {
      :address => ("{step.site.name}.z", a)
      :all_types => ("{step.site.name}.z", any_type)
      :why => ("_why.{step.site.name}.z", txt)
    }

    fresh = world.ask(step.caller, name, type_number)
    time += 100ms * step.wait_tenths
    for is_repeat in [false, true] {
      sent = exchange_at(
        time,
        edit cache,
        directory_of(world.mine, "blue.z"),
        :v4(u32(step.caller)),
        with_edns(query_for(name, type_number), 4096),
        section(world.upstream, :everyone),
      )
      expect sent.reply == fresh.reply
      expect sent.asked_upstream.is_empty() or (sent == fresh and not is_repeat)
    }
  }
}
