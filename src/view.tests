import ./fixtures { corpus_of }
import ./variants { Variants }

fn screen_after(keys: Str) -> Text {
  texts = corpus_of([("1900", "Hone", "Kāo."), ("1860", "Mere", "Ae. Tena koe.")])
  var state = App(texts, Variants.empty(), 10), session = ui.Session.new((80, 24))
  session.send_keys(keys)
  session.render((edit provider) => with ui.View = edit provider { show(edit state) }).text()
}

test "Enter zooms from decades to documents to sentences" {
  expect screen_after("").contains("1860s") and screen_after("").contains("1900s")
  expect screen_after("\r").contains("Mere") and not screen_after("\r").contains("Hone")
  expect screen_after("\r\r").contains("Tena koe.")
  expect screen_after("\r\r\r").contains("Ae.") and not screen_after("\r\r\r").contains("Tena")
}
