// The writers who are set aside, by number.

// It's asked about every word in view, so it's a list and not a Set.
pub type Aside { flags: List<Bool> }

pub fn Aside.nobody() -> Aside {
  claim every writer: Int { not result.has(writer) }

  Aside { flags: [] }
}

pub fn Aside.has(self, writer: Int) -> Bool { 0 <= writer < @flags.size and @flags[writer] }

pub fn Aside.count(self) -> Size { @flags.count(is_aside => is_aside) }

pub fn Aside.toggled(self, writer: Size) -> Aside {
  claim every each: Int { result.has(each) == (@has(each) != (each == writer)) }

  Aside {
    flags: List.filled_by(max(@flags.size, writer + 1), each => @has(each) != (each == writer)),
  }
}
