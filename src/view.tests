import ./document { Document }

test "the texts are listed by date" {
  texts = [Document.parse("b", "date: 1900\n\nAe"), Document.parse("a", "date: 1860\n\nAe")]
  var state = App.new(texts), session = ui.Session.new((40, 10))
  frame = session.render((edit provider) => with ui.View = edit provider { show(edit state) })
  expect frame.text().starts_with("1860 a\n1900 b")
}
