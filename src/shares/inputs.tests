// Scenarios as JSON, for the command's tests. They aren't typed, so that a test can give one a
// value that no Scenario could hold.
import json

pub type Input { pub readonly text: Text }

const example_json: Str = embed "../../examples/final.json"
const targets_json: Str = embed "../../examples/targets.json"

pub const example = Input { text: example_json }
pub const example_with_targets = Input { text: targets_json }

// Three viewers on a link that has room for two. Each argument is the items of one list, which go
// into the text just as they're written.
pub fn small(
  qualities: Str = `{"name": "sd", "kbps": 10}`,
  plans: Str = `{"name": "basic", "weight": 1}`,
  links: Str = `{"name": "core", "capacity_kbps": 25}`,
  groups: Str = `{"name": "far", "viewers": 3, "links": ["core"], "plan": "basic"}, `
    + `{"name": "idle", "viewers": 0, "links": [], "plan": "basic"}`,
) -> Input {
  Input {
    text: """
      \{"qualities": [{qualities}], "plans": [{plans}],
       "links": [{links}],
       "groups": [{groups}]}
      """,
  }
}

// Ten viewers on that link, with three qualities at the rates of real video.
pub fn town() -> Input {
  small(groups: `{"name": "town", "viewers": 10, "links": ["core"], "plan": "basic"}`)
    .set("qualities.sd.kbps", "1000")
    .add("qualities", `{"name": "hd", "kbps": 2000}`)
    .add("qualities", `{"name": "uhd", "kbps": 4000}`)
}

// Gives a field a value, which is JSON. A path is a list, the name of an item in it and a field, as
// in "links.core.capacity_kbps". This panics if there's no such item, or if nothing would change.
pub fn Input.set(self, path: Str, value: Str) -> Input {
  [list, name, field] = path.split('.').list() else panic("a path has three parts")
  before = json.parse(@text).tree()
  items = before.list_at(list) else panic("there's no list of {list}")
  at = items.find_where(item => item.get("name")?.as_text() == name) else panic("there's no {name}")
  var after = copy before
  if not after.put_at([list, "{at}", field], json.parse(value).tree()) or after == before {
    panic("{path} didn't change")
  }

  Input { text: after.json() }
}

// Adds an item, which is JSON, to the end of a list.
pub fn Input.add(self, list: Str, item: Str) -> Input {
  var tree = json.parse(@text).tree()
  if not tree.push_at([list], json.parse(item).tree()) { panic("{list} isn't a list") }
  Input { text: tree.json() }
}
