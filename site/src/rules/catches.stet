// The shortcuts that she has been caught taking on her own problems, so that none is counted twice.
import ./formula { Definition }
import ./homework { Asked, Homework }
import ./notation
import ./slips { Slip }

// `problem` is a key, which is saved and never shown.
pub data Catch { problem: Text, slip: Slip }

pub data Catches { all: List<Catch> = [] }

// A problem is known by how it was read, so it's the same one after a reload, or if she types it
// again. Tabs have saved these keys, and any change to their spelling would have a shortcut counted
// twice. So they take nothing from the page's wording, and catches.tests pins their notation.
fn key_of(own: Homework) -> Text {
  given = own.definitions.map(key_of_definition)
  names = if given.is_empty() { "" } else { "where {given.join(", ")}" }
  "{key_of_asked(own.asked)} {own.text} {names} {own.direction.name}"
}

fn key_of_definition(given: Definition) -> Text {
  "{given.name.symbol} = {notation.write_cycles(given.written)}"
}

table key_of_asked(asked: Asked) -> Str {
  :cycles => "product"
  :order  => "order"
  :swaps  => "into_swaps"
}

fn catch_on(own: Homework, slip: Slip) -> Catch { Catch { problem: key_of(own), slip } }

// Returns true if she has taken this shortcut on this problem before.
pub fn Catches.note(edit self, own: Homework, slip: Slip) -> Bool {
  claim result == (old @all).has(catch_on(own, slip))
  claim every each: Catch {
    @all.has(each) == ((old @all).has(each) or each == catch_on(own, slip))
  }

  caught = catch_on(own, slip)
  is_repeat = @all.has(caught)
  if not is_repeat { @all.push(caught) }
  is_repeat
}
