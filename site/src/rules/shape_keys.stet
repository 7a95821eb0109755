// The keys that shapes are saved under. Galleries already have these, so they mustn't change.
import json
import ./care { Care, Feed, Sun }
import ./garden { Garden }
import ./genes { mixed }
import ./plan { Plan }
import ./tree { Tree }
import ./work { Work }

// A key has all that decides a future, so each hangs once, and none takes another's place.
pub fn key_of(garden: Garden, plan: Plan) -> Text {
  with_care(key_prefix(garden.tree, plan), garden.care)
}

// A tree that's given up has a key apart from that of its future, if it were left alone.
pub fn given_up_key(garden: Garden) -> Text { "given up {key_of(garden, Plan {})}" }

// Every key that this plan for this tree can hang under. The oldest shapes' keys have no care.
pub fn all_keys_of(tree: Tree, plan: Plan) -> List<Text> {
  prefix = key_prefix(tree, plan)
  cares = Sun.all.flat_map(sun => Feed.all.map(feed => Care { sun, feed }))
  cares.map(care => with_care(prefix, care)) + [prefix]
}

fn with_care(prefix: Str, care: Care) -> Text { "{prefix} {care.sun.name} {care.feed.name}" }

// How the keys of this plan for this tree start, whatever the care.
pub fn key_prefix(tree: Tree, plan: Plan) -> Text {
  var hash: u32 = 0
  for byte in json.encode(tree).bytes { hash = mixed(hash, byte) }
  "{tree.season} {hash} {json.encode(Work(tree, plan))}"
}
