// What the screens don't give away.
part of view

fn drawn(app: App) -> Frame {
  var page = paint.blank((page_columns, page_rows))
  draw_play(edit page, app)
  page
}

// No screen but the ending depends on the real tastes or on the owner's plan.
pub proof fn screens_keep_the_secret(a: App, b: App) {
  require a.game.looks_like(b.game), identical(App { ..a, game: b.game }, b)
  claim identical(drawn(a), drawn(b))
}
