// A substation as one value, and the ways in which it changes. Nothing here reaches the database.
import error
import maps
import sql { Row }
import unicode
import ./kv { Design }

const max_valves = 1000

pub type Label = Text
  where is_label(it), "must have 1 to 100 characters, on one line and with no space around them"

fn is_label(text: Str) -> Bool {
  1 <= text.char_count() <= 100
    and unicode.trim(text) == text
    and not text.chars.any(char => char.is_unsafe_to_print() or char is '\n' | '\t')
}

// The revision goes up by one whenever the valves change.
pub data Heading is Row { name: Text, revision: Int = 0 }
pub data Valve is Row { tag: Text, design: Design }

pub data Substation { heading: Heading, valves: Map<Int, Valve> = Map() }

pub fn Substation.add_valve(edit self, valve: Valve) {
  if @valves.size >= max_valves {
    fail error.conflict("A substation can have {max_valves} valves at most.", code: "full")
  }

  if @valves.any((_, other) => other.tag == valve.tag) { fail tag_taken() }
  maps.add(edit @valves, valve)
  @revise()
}

pub fn Substation.correct_valve(edit self, id: Int, valve: Valve) {
  if error.found(@valves.get(id)) == valve { return }
  if @valves.any((other_id, other) => other_id != id and other.tag == valve.tag) {
    fail tag_taken()
  }

  @valves[id] = valve
  @revise()
}

pub fn Substation.remove_valve(edit self, id: Int) {
  _ = error.found(@valves.swap_remove(id))
  @revise()
}

fn tag_taken() -> error.Error {
  error.conflict("Another valve in this substation has that tag.", code: "tag_taken")
}

fn Substation.revise(edit self) { @heading.revision += 1 }
