// Sets out all of the numbered pictures as plain text, for the coach to print.
import ./arrows
import ./plan { Plan }
import ./scene { Scene }
import ./schedule { Picture }
import ./words

const form_feed = "\x0c"
const courts_to_a_page = 2

pub fn text(plan: Plan) -> Text { lines(plan).join("\n") + "\n" }

// A court's rows are one item.
fn lines(plan: Plan) -> List<Text> {
  // No action is missing, even if it's in no picture.
  claim every at in 0..plan.play.script.actions.size { result.has(words.caption(plan, at)) }

  var all = List<Text>()
  if not plan.play.title.is_empty() { all.push(plan.play.title) }
  all.push(arrows.legend)

  count = plan.schedule.picture_count()
  for picture in 1..=count + 1 {
    invariant every at in 0..plan.play.script.actions.size {
      if plan.schedule.pictures[at] is some(its) and its < picture {
        all.has(words.caption(plan, at))
      }
    }

    all.append(picture_lines(plan, picture, count))
  }

  // These come after the last court, so that however many there are, they push none off its page.
  all + left_out_lines(plan, is_in_circle: true) + left_out_lines(plan, is_in_circle: false)
}

fn picture_lines(plan: Plan, picture: Picture, count: Int) -> List<Text> {
  claim result.size == 3 + plan.actions_in(picture).size
  claim every index, at in plan.actions_in(picture) { result[3 + index] == words.caption(plan, at) }
  claim every at in 0..plan.play.script.actions.size {
    if plan.schedule.pictures[at] == picture { result.has(words.caption(plan, at)) }
  }

  starts_a_page = picture > 1 and (picture - 1) % courts_to_a_page == 0
  heading = (if starts_a_page { form_feed } else { "" }) + words.picture_heading(picture, count)
  court = Scene.of_picture(plan, picture).text()
  ["", heading, court] + plan.actions_in(picture).map(at => words.caption(plan, at))
}

// Lists the actions in a circle, or else those that only wait on one. Neither kind is in a picture.
fn left_out_lines(plan: Plan, is_in_circle: Bool) -> List<Text> {
  claim every at in 0..plan.play.script.actions.size {
    if plan.schedule.pictures[at] is none and plan.schedule.is_in_circle[at] == is_in_circle {
      result.has(words.caption(plan, at))
    }
  }

  left_out = plan.play.script.positions().filter(at => {
    plan.schedule.pictures[at] is none and plan.schedule.is_in_circle[at] == is_in_circle
  })

  if left_out.is_empty() { return [] }
  ["", why_left_out(is_in_circle)] + left_out.map(at => words.caption(plan, at))
}

table why_left_out(is_in_circle: Bool) -> Text {
  true  => "These wait on one another in a circle, so are in no picture:"
  false => "These are stuck waiting on a circle, so are in no picture:"
}
