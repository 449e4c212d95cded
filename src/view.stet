// What the screen shows, and what each key does.
import extra/term_ui as ui
import extra/tui { Style }
import ./cafe { Cell, Spot, Weather, clock_time, hour_count }

pub fn show(weather: Weather) {
  ui.canvas((edit frame) => {
    frame.put(1, 0, "Where the Cats Settle", Style { bold: true })
    for hour in 0..hour_count { frame.put(12 + 11 * hour, 1, clock_time(hour), Style {}) }

    for row, spot in Spot.all {
      frame.put(1, 2 + 2 * row, spot.title, Style {})
      for hour in 0..hour_count {
        if weather.shines_on(Cell { spot, hour }) {
          frame.put(12 + 11 * hour, 2 + 2 * row, "☼", Style { color: :yellow })
        }
      }
    }
  })

  if ui.is_pressed(:char('q')) { ui.quit() }
}
