// What she has entered on the Homework screen, and the problem that it makes.
import ./direction { Direction }
import ./formula { Name }
import ./formula_reader { Refusal, read_definition }
import ./homework { Asked, Homework }

pub data Entry {
  problem: Text = "",
  sigma: Text = "",
  tau: Text = "",
  rho: Text = "",
  asked: Asked = :cycles,
}

pub fn Entry.definition(self, name: Name) -> edit Text {
  match name {
    :sigma => @sigma
    :tau => @tau
    :rho => @rho
  }
}

pub fn Entry.refusal_of(self, name: Name) -> Refusal? {
  _ = read_definition(name, @definition(name)) catch why { return why }
  none
}

pub type Reading = posed(Homework) | refused(Refusal)

// A definition that's refused leaves its name undefined, so it stops only a problem that uses it.
pub fn Entry.read(self, direction: Direction) -> Reading {
  claim if result is :posed(own) { own.direction == direction and own.asked == @asked }

  definitions =
    Name.all.filter_map(name => read_definition(name, @definition(name)) catch _ { none })
  row = formula_reader.read(@problem, definitions) catch why { return :refused(why) }
  :posed(homework.pose(row, @asked, direction) else return :refused(:too_many_layers))
}
