// The list of actions beside the board, and what the selected one waits for.
import extra/term_ui as ui
import extra/tui { Style }
import ./colors
import ./plan { Plan }
import ./words

// The details keep this many rows even if they're shorter, so that the list above them holds still.
const detail_rows = 7

pub fn show(plan: Plan, selected: Size?) {
  at = selected else {
    ui.text(
      "Press 1-5 to pick a player, move the cursor with the arrow keys, and press c to draw her cut."
    )
    return
  }

  ui.row(style: Style { dim: true }, () => {
    ui.label("Action", width: :fill)
    ui.label("Picture")
  })

  ui.with_size((_, rows) => {
    list(plan, at)
    ui.separator()
    details(plan, at, rows - 1)
  })
}

fn list(plan: Plan, at: Size) {
  ui.with_size((_, rows) => {
    count = plan.actions().size
    first = (at - rows / 2).clamp(0, max(count - rows, 0))
    for shown in first..min(first + rows, count) { list_row(plan, shown, shown == at) }
  })
}

fn list_row(plan: Plan, at: Size, is_selected: Bool) {
  ui.row(style: Style { ..colors.style_of(plan, at), reverse: is_selected }, () => {
    ui.label("{words.tag(plan, at).pad_end(2)} {words.brief(plan.actions()[at])}", width: :fill)
    ui.label(timing(plan, at))
  })
}

fn timing(plan: Plan, at: Size) -> Text {
  if plan.schedule.pictures[at] is some(picture) { return "{picture}" }
  if plan.schedule.is_in_circle[at] { "CIRCLE" } else { "stuck" }
}

// `rows` is what the list and the details have between them.
fn details(plan: Plan, at: Size, rows: Int) {
  follows = plan.schedule.links[at].filter(link => link.reason is :following)

  // They take rows that the list needs only if a move's follows or its warning wouldn't fit.
  needed = detail_rows + follows.size + if plan.is_crowded[at] { 1 } else { 0 }
  room = min(max(needed, rows - plan.actions().size), rows)
  column_of_at_least(detail_rows, () => {
    ui.column(height: :at_most(max(room - follows.size, 0)), () => action_and_waits(plan, at))
    for link in follows { ui.text(words.explain(plan.actions(), at, link)) }
  })
}

// The library has no least height. But a row is as tall as its tallest child, so an empty column of
// no width holds this one open.
fn column_of_at_least(rows: Size, children: fn()) {
  ui.row(() => {
    ui.column(width: :fixed(0), height: :fixed(rows), () => {})
    ui.column(width: :fill, children)
  })
}

// The waits come last, so that they're what is cut short.
fn action_and_waits(plan: Plan, at: Size) {
  action = plan.actions()[at]
  ui.text("{words.in_full(action)}.", style: Style { bold: true })
  if words.warning(plan, at) is some(warning) { ui.text(warning, style: Style { color: :red }) }
  if action.kind is :screen(screen) {
    ui.text(
      if screen.run is some(run) { "It's for {words.letter(run)}." } else { "No run uses it yet." }
    )
  }

  for wait in plan.schedule.waits[at] { ui.text(words.explain(plan.actions(), at, wait)) }
}
