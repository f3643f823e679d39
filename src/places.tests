// Lists the values in a JSON input, for tests that spoil each one in turn.
import json { Tree }

// `steps` lead to the value. `text` is how a message writes them, as in `stretches[2].name`.
pub data Place { steps: List<Text>, text: Text }

// The place of every value below `tree`.
pub fn places(tree: Tree) -> List<Place> { places_below(Place { steps: [], text: "" }, tree) }

fn places_below(parent: Place, tree: Tree) -> List<Place> {
  var found = List<Place>()
  match tree {
    :list(items) => for i, item in items {
      place = Place { steps: parent.steps + ["{i}"], text: "{parent.text}[{i}]" }
      found.append([place] + places_below(place, item))
    }
    :object(fields) => for i, name in fields.names {
      text = if parent.steps.is_empty() { name } else { "{parent.text}.{name}" }
      place = Place { steps: parent.steps + [name], text }
      found.append([place] + places_below(place, fields.values[i]))
    }
    else => {}
  }

  found
}

// The JSON text of `tree`, with the JSON text `value` in that place.
pub fn spoiled(tree: Tree, place: Place, value: Str) -> Text {
  var changed = copy tree
  expect changed.put_at(place.steps.map(step => step[..]), json.parse(value).tree())
  changed.json()
}

test "every value has a place, however deep it is" {
  tree = json.parse(`{"a": [1, {"b": 2}], "c": 3}`).tree()
  expect places(tree).map(place => place.text) == ["a", "a[0]", "a[1]", "a[1].b", "c"]
  expect spoiled(tree, places(tree)[3], "null") == `{"a":[1,{"b":null}],"c":3}`
}
