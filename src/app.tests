import ./fixtures { Drafts, corpus_of, corpus_of_drafts }

fn looking_for_ka() -> App {
  texts =
    corpus_of([("1860", "", "Tahi. Rua kā."), ("1865", "", "Toru. Ka."), ("1990", "", "Whā. Kā.")])
  var state = App(texts, Variants.empty(), 10)
  state.look_up(Lookup { word: "kā" })
  state
}

test "zooming in leads through the decade and the document to the word's sentence" {
  var state = looking_for_ka(), views = List<(Size, Size)>()
  for _ in 0..5 {
    views.push((state.view().start, state.view().end))
    state.zoom_in()
  }

  expect views == [(0, 7), (0, 5), (0, 3), (1, 3), (1, 3)]
}

test "stepping goes on into the next decade, and stops at the collection's ends" {
  var state = looking_for_ka()
  state.zoom_in()
  state.step(:earlier)
  expect state.selected() == 0
  for _ in 0..3 { state.step(:later) }
  expect state.selected() == 2 and state.view() == Span { start: 5, end: 7 }
}

test "a jump goes to the next match, and can pass over loose ones" {
  var state = looking_for_ka()
  state.zoom_in()
  expect state.jump(:later) and state.cursor == 4
  expect state.jump(:later) and state.cursor == 6
  expect not state.jump(:later) and state.cursor == 6
  state.toggle_loose()
  expect state.jump(:earlier) and state.cursor == 2
  expect not state.summary.neighbors.any(each => each.word == "toru")
}

type Action = step(Direction) | jump(Direction) | zoom_in | zoom_out | toggle | look_up(u8)

test "the summary is always that of the current view" (drafts: Drafts, actions: List<Action>) {
  texts = corpus_of_drafts(drafts)
  var state = App(texts, Variants.empty(), 3)
  for action in actions {
    match action {
      :step(direction) => state.step(direction)
      :jump(direction) => _ = state.jump(direction)
      :zoom_in => state.zoom_in()
      :zoom_out => state.zoom_out()
      :toggle => state.toggle_loose()
      :look_up(choice) => state.look_up(Lookup { word: ["kā", "reo", "kore"][choice % 3] })
    }

    found =
      state.lookup.map(wanted => Search(texts, Variants.empty(), wanted)) else Search.nothing(texts)
    scope = Scope { texts, copies: state.copies.value, view: state.view(), aside: state.aside }
    expect state.summary.value == Summary.of(scope, found, state.kinds)
  }
}
