// Which words count, and for whom. The panel, the writers and the lines all go by this.
import ./aside { Aside }
import ./corpus { Corpus }
import ./reprints { Reprints }
import ./spans { Span }

// The part of the collection that's in view, with all that decides which of its words count.
pub data Scope {
  texts: read Corpus,
  copies: read Reprints,
  view: Span,
  aside: Aside = Aside.nobody(),
}

// A writer's own figures and lines go by this, so they can't depend on who is set aside.
pub fn Scope.with_everyone(self) -> Scope { Scope { ..self, aside: Aside.nobody() } }

pub spec fn Scope.is_first_by(self, at: Int, writer: Int) -> Bool {
  @copies.origins.get(at) is some(origin) and @texts.is_by(origin, writer)
}

// A passage belongs to whoever wrote it first, and not to whoever reprinted it.
pub fn Scope.first_writer(self, at: Size) -> Size {
  claim every writer: Int { @is_first_by(at, writer) == (writer == result) }

  @texts.writer_at(@copies.origins[at])
}

pub spec fn Scope.is_credited(self, at: Int, writer: Int) -> Bool {
  @copies.is_first_in(at, @view) and @is_first_by(at, writer)
}

// A word's first printing in view is credited to its first writer, even if they're set aside.
pub fn Scope.credits_to(self, at: Size, writer: Size) -> Bool {
  claim result == @is_credited(at, writer)

  @copies.is_first_printing_in(at, @view) and @first_writer(at) == writer
}

pub spec fn Scope.is_counted(self, at: Int) -> Bool {
  @copies.is_first_in(at, @view)
    and not any writer: Int { @aside.has(writer) and @is_first_by(at, writer) }
}

// A word counts at its first printing in view, unless its first writer is set aside.
pub fn Scope.counts_toward_spread(self, at: Size) -> Bool {
  claim result == @is_counted(at)

  @copies.is_first_printing_in(at, @view) and not @aside.has(@first_writer(at))
}
