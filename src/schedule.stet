// Splits a play into numbered pictures. Everything in a picture happens at the same time.
import ./action { Action }
import ./circles { find_circles }
import ./following { with_follows }
import ./links { Link, are_in_range }
import ./play { Play }
import ./waits { are_all_waits, has_turn_after, holds_screen, waits_of }
import ./proofs/dependence_lemmas { circles_are_the_same }
import ./proofs/follow_rules { are_follows, are_links, follows_make_no_circle, keeps_follows }
import ./proofs/schedule_rules {
  comes_before, is_held_by, is_prompt, is_screen_for, keeps_waits, marks_the_circles, moves_on,
  must_wait, share_player,
}

part proofs/schedule

pub type Picture = Int where it >= 1

// Each list has an item for each action.
pub type Schedule {
  pub readonly waits: List<List<Link>>,
  // Its waits again, and then its follows. A chain can pass through both kinds, so a search for one
  // needs them in one list, while circles and what's over are found from the waits alone.
  pub readonly links: List<List<Link>>,
  // This is none for an action that can never start.
  pub readonly pictures: List<Picture?>,
  pub readonly is_in_circle: List<Bool>,
}

pub fn Schedule.of(play: Play) -> Schedule {
  claim are_all_waits(play.script.actions, result.waits)
  claim keeps_waits(play.script.actions, result.pictures)
  claim are_links(result.waits, result.links) and follows_make_no_circle(result.links)
  claim are_follows(play, result.waits, result.links, result.pictures)
  claim keeps_follows(result.links, result.pictures)
  claim is_prompt(play.script.actions, result.links, result.pictures)
  claim marks_the_circles(play.script.actions, result.is_in_circle)

  script = play.script
  waits = List.filled_by(script.actions.size, at => waits_of(script, at))
  by_waits = number_pictures(waits)
  links = with_follows(play, waits, by_waits)
  pictures = put_off(by_waits, links)
  proof links_are_kept(play, waits, links, by_waits, pictures)
  proof waits_are_kept(script.actions, waits, pictures)
  proof circles_are_the_same(script.actions, waits)
  Schedule { waits, links, pictures, is_in_circle: find_circles(waits) }
}

// Each picture takes every action whose waits are all in earlier ones.
fn number_pictures(waits: [List<Link>]) -> List<Picture?> {
  proved require every its_waits in waits {
    every wait in its_waits { wait.on < waits.size }
  }

  claim keeps_direct_waits(waits, result)
  claim every at in 0..waits.size {
    result[at] == 1 or any wait in waits[at] { is_held_by(result, at, wait.on) }
  }

  var pictures: List<Picture?> = List.filled(waits.size, none), number: Picture = 1
  loop {
    invariant every picture in pictures {
      if picture is some(its) { its < number }
    }

    invariant every at in 0..waits.size {
      if pictures[at] is some(its) {
        its == 1 or any wait in waits[at] { is_held_by(pictures, at, wait.on) }
      } else {
        number == 1
          or any wait in waits[at] { pictures[wait.on] is none or pictures[wait.on] == number - 1 }
      }
    }

    is_ready = List.filled_by(waits.size, at => {
      pictures[at] is none and waits[at].all(wait => pictures[wait.on] is not none)
    })

    if not is_ready.has(true) { return pictures }

    pictures = List.filled_by(waits.size, at => if is_ready[at] { number } else { pictures[at] })
    number += 1
  }
}

// Puts actions in later pictures until each is after its waits, and none is before a move that it
// follows. That ends because following makes no circle.
fn put_off(by_waits: [Picture?], links: [List<Link>]) -> List<Picture?> {
  proved require are_in_range(links), are_not_late(links, by_waits)
  claim leave_out_the_same(by_waits, result) and are_not_late(links, result)
  claim every at in 0..links.size { is_not_early(links[at], result, at) }

  var pictures = copy by_waits
  loop {
    var is_settled = true
    for at, its_links in links {
      for index, link in its_links {
        invariant if is_settled {
          is_not_early(its_links[..index], pictures, at)
            and every earlier in 0..at { is_not_early(links[earlier], pictures, earlier) }
        }

        (some(picture), some(other)) = (pictures[at], pictures[link.on]) else continue
        earliest = if link.reason is :following { other } else { other + 1 }
        if picture < earliest { (pictures[at], is_settled) = (earliest, false) }
      }
    }

    if is_settled { return pictures }
  }
}

pub fn Schedule.picture_count(self) -> Int {
  claim every picture in @pictures {
    if picture is some(its) { its <= result }
  }

  claim result == 0 or any picture in @pictures { picture is some(its) and its == result }

  @pictures.filter_map(picture => picture).max() else 0
}

pub fn Schedule.has_circle(self) -> Bool { @is_in_circle.has(true) }

// Whether an action is finished as a picture begins.
pub fn Schedule.is_done_by(self, at: Size, picture: Picture) -> Bool {
  @pictures[at] is some(its_picture) and its_picture < picture
}
