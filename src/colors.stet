// The color of an action, which is the same for its arrow, its caption and its row in the list.
import extra/tui { Color, Style }
import ./action { Kind }
import ./plan { Plan }

table color_of(kind: Kind) -> Color {
  :cut(_)     => :green
  :dribble(_) => :yellow
  :pass(_)    => :cyan
  :screen(_)  => :magenta
}

pub const circle_style = Style { color: :white, background: :red, bold: true }

pub fn style_of(plan: Plan, at: Size) -> Style {
  if plan.schedule.is_in_circle[at] { return circle_style }
  color: Color = if plan.play.is_risky(at) { :red } else { color_of(plan.actions()[at].kind) }
  Style { color, dim: plan.schedule.pictures[at] is none }
}
