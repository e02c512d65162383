// A Session runs the view with no terminal.
import ./job { Job }
import ./samples { two_mains }

test "the junctions are listed" {
  var app = App.new(Job { field: two_mains() }), session = ui.Session.new((80, 24))
  frame = session.render((edit provider) => with ui.View = edit provider { show(edit app) })
  expect frame.text().contains("Ditch") and frame.text().contains("B1")
}
