// The screens, and what each key does.
import extra/term_ui as ui
import ./app { App }
import ./cards { Scroll }
import ./chart
import ./episodes
import ./transcript
import ./wording { strong }

pub type Viewer { app: App, scroll: Scroll = Scroll {} }

pub fn Viewer.new(take app: App) -> Viewer { Viewer { app } }

pub fn show(edit viewer: Viewer) {
  ui.label(" {viewer.app.story.interview.title else "Told Order, Lived Order"}", style: strong)
  viewer.reading_screen()
  if ui.is_pressed(:char('q'), help: "quit") { ui.quit() }
  ui.key_help()
}

fn Viewer.reading_screen(edit self) {
  ui.row(() => {
    ui.panel(
      "In the order {@app.order.name}",
      width: :fill,
      () => transcript.show(edit @app, edit @scroll),
    )
    ui.panel("The time told about", width: :fill, () => chart.show(edit @app))
  })

  ui.column(padding: (1, 0), () => episodes.show_current(@app.story.value, @app.stop()))
  ui.separator()

  before = (@app.order, @app.position)
  if ui.is_pressed(:char('o'), help: "order") { @app.switch_order() }
  if ui.is_pressed(:char('n'), help: "returns") { @app.go_to_return(:forward) }
  if ui.is_pressed(:char('p')) { @app.go_to_return(:backward) }
  if ui.is_pressed(:char('u'), help: "undated") { @app.go_to_undated() }
  if (@app.order, @app.position) != before { @scroll = Scroll {} }
}
