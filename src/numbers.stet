// The numbers that a reel's parts are ordered by.
import server/store
import ./names { Code }

pub const max_number = 9_999

pub type Number = Int where 1 <= it <= max_number

pub data OutOfNumbers {}

// Every part that the reel has ever had, in the order of their numbers. The list only grows, so a
// retired number stays with its part, and is there for it if it comes back.
pub type Register { pub readonly parts: List<Code> = [] }
pub Register is store.Row, Equal

pub fn Register.new() -> Register { Register {} }

pub fn Register.gives(self, number: Number, part: Code) -> Bool { @parts.find(part) == number - 1 }

// Whether every number in `earlier` still belongs to the same part.
pub fn Register.extends(self, earlier: Register) -> Bool { @parts.starts_with(earlier.parts) }

// Returns the part's number. If it has never had one, it gets the next.
pub fn Register.number_for(edit self, part: Code) -> Number {
  claim @extends(old self)
  claim if succeeds { @gives(result, part) }
  claim if (old @parts).has(part) { @parts == old @parts }
  claim if (old @parts).size < max_number { succeeds }

  // No number that has been used is ever given to another part.
  claim if succeeds and result <= (old @parts).size { (old self).gives(result, part) }

  position = @parts.find(part) else @parts.size
  number = Number.of(position + 1) else fail OutOfNumbers {}
  if position == @parts.size { @parts.push(part) }
  number
}

// However a register grows, the same part has the same number, and a different part a different
// one.
pub proof fn numbers_are_stable(
  earlier: Register,
  later: Register,
  was: (Number, Code),
  now: (Number, Code),
) {
  require later.extends(earlier), earlier.gives(was.0, was.1), later.gives(now.0, now.1)
  claim (was.0 == now.0) == (was.1 == now.1)
}

test "a part keeps its number, and a new part gets the next" {
  var register = Register()
  expect ["spool", "spring", "spool", "pawl"].map(part => register.number_for(part)) == [1, 2, 1, 3]
  expect register.gives(2, "spring")
    and not register.gives(2, "pawl")
    and not register.gives(4, "pawl")
}

test "when the numbers run out, none is reused" {
  var register = Register { parts: List.filled_by(max_number - 1, index => "part-{index}") }
  expect register.number_for("last") == max_number
  expect register.number_for("another") fails OutOfNumbers {}
  expect register.number_for("part-7") == 8
}
