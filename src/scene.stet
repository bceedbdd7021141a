// Puts a court together, for every page and paper that has one.
import extra/tui { Frame, Style }
import ./arrows { Arrow }
import ./court { Spot }
import ./diagram { Cell, brackets, cell_of }
import ./plan { Plan }
import ./schedule { Picture }
import ./team { Formation, Player, players }

// A spot that a player's arrows take her to. It's shown by her small number.
pub data Stop { player: Player, spot: Spot }

// What's to be shown on a court.
pub data Scene {
  formation: Formation,
  shown: List<Player> = players,
  // The ball is shown only if its holder is.
  holder: Player,
  defenders: [Spot],
  arrows: List<Arrow>,
  tips_may_overlap: Bool,
  // A stop is hidden by whatever else is on its square, but a finish always gets a cell of its own.
  stops: List<Stop> = [],
  finishes: List<Stop> = [],
  selected: Player? = none,
  cursor: Spot? = none,
}

// One character that stands for a player, a defender or a stop. Its cell is in the middle of its
// spot, unless it shares that.
data Figure { spot: Spot, cell: Cell, symbol: Text, style: Style }

// A numbered picture, which is the same on its page and on paper.
pub fn Scene.of_picture(plan: Plan, picture: Picture) -> Scene {
  Scene {
    formation: plan.formation_at(picture),
    holder: plan.holder_at(picture),
    defenders: plan.play.defenders,
    arrows: plan.actions_in(picture).map(at => arrows.for_action(plan, at)),
    tips_may_overlap: false,
  }
}

// The figures and brackets get their cells first, since the arrows have to keep clear of them.
pub fn Scene.draw(self, edit frame: Frame) {
  ball: Spot? = if @shown.has(@holder) { @formation.spot(@holder) } else { none }
  figures = @figures(ball)

  // Each of these covers those before it. So the cursor is seen even on the ball's square, and no
  // bracket hides a player or a defender.
  diagram.draw_court(edit frame)
  arrows.draw(
    edit frame,
    @arrows,
    figures.map(figure => figure.cell),
    brackets(ball) + brackets(@cursor),
    @tips_may_overlap,
  )
  draw_brackets(edit frame, ball, ["(", ")"], Style { bold: true })
  draw_brackets(edit frame, @cursor, ["[", "]"], Style { color: :yellow, bold: true })
  for figure in figures {
    frame.put(figure.cell.column, figure.cell.row, figure.symbol, figure.style)
  }
}

// The court as plain text, for printing.
pub fn Scene.text(self) -> Text {
  var frame = Frame.new((diagram.columns, diagram.rows))
  @draw(edit frame)
  frame.text()
}

fn draw_brackets(edit frame: Frame, around: Spot?, symbols: [Str; 2], style: Style) {
  for at, cell in brackets(around) { frame.put(cell.column, cell.row, symbols[at], style) }
}

// Later figures cover earlier ones, so the stops go first.
fn Scene.figures(self, ball: Spot?) -> List<Figure> {
  var figures = @stops.map(small_number) + @players_and_defenders(ball)
  add_finishes(edit figures, ball, @finishes)
  figures
}

// Gives each player and defender a cell of her own. Of those who share a square, the ball's holder
// or else the first stays in its middle, and the others stand to the side.
fn Scene.players_and_defenders(self, ball: Spot?) -> List<Figure> {
  var all = @shown.sorted_by(player => player != @holder).map(player => {
    figure_at(@formation.spot(player), "{player}", Style {
      bold: true,
      reverse: @selected == player,
    })
  })

  for spot in Set.of(@defenders) {
    all.push(figure_at(spot, "X", Style { color: :red, bold: true }))
  }

  var taken = Set.of(all.map(figure => figure.cell) + brackets(ball)), seen = Set<Cell>()
  for edit figure in all {
    if seen.has(figure.cell) {
      // There's always room toward the middle of the court.
      inward = figure.cell.inward()
      while taken.has(figure.cell) { figure.cell = figure.cell.beside(inward) }
      taken.add(figure.cell)
    }

    seen.add(figure.cell)
  }

  all
}

fn figure_at(spot: Spot, take symbol: Text, style: Style) -> Figure {
  Figure { spot, cell: cell_of(spot), symbol, style }
}

fn small_number(stop: Stop) -> Figure {
  figure_at(stop.spot, ["₁", "₂", "₃", "₄", "₅"][stop.player - 1], Style {})
}

// Gives each finish a cell of its own, and leaves the other figures where they are.
fn add_finishes(edit figures: List<Figure>, ball: Spot?, finishes: [Stop]) {
  if finishes.is_empty() { return }

  var owners = Map.of(figures, figure => (figure.cell, figure.spot))
  if ball is some(spot) {
    for cell in brackets(spot) { owners[cell] = spot }
  }

  // The first on each empty square keeps its middle.
  var crowded_out = List<Figure>()
  for figure in finishes.map(small_number) {
    if owners.has(figure.cell) { crowded_out.push(figure) } else { figures.push(figure) }
    _ = owners.get_or_insert(figure.cell, figure.spot)
  }

  for figure in crowded_out {
    cell = room_beside(figure.spot, owners)
    owners[cell] = figure.spot
    figures.push(Figure { ..figure, cell })
  }
}

// The first free cell toward the middle of the court, or the other way if that passes less that
// belongs to other squares.
fn room_beside(spot: Spot, owners: Map<Cell, Spot>) -> Cell {
  middle = cell_of(spot)
  choices = [middle.inward(), -middle.inward()].filter_map(way => {
    var cell = middle, strangers = 0
    while owners.get(cell) is some(owner) {
      if owner != spot { strangers += 1 }
      cell = cell.beside(way)
    }

    if cell.is_on_court() { (cell, strangers) } else { none }
  })

  choices.min_by(((_, strangers)) => strangers)?.0
    else panic("there's always room toward the middle")
}
