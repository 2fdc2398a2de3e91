// The homes that the scenes start from, each named for its wings. Everyone works from 22:00 to
// 07:00.
import ./helpers { Worker, add_wing, add_worker, item, take_plan }

// ## East and West

// East needs one aide, and has Ann. West needs two staff, one of them a supervisor. It has Sue, who
// is one, and three aides.
pub data EastAndWest { east: Int, ann: Worker, sue: Worker, bob: Worker, cy: Worker, di: Worker }

pub fn add_east_and_west() -> EastAndWest {
  (east, west) = (add_wing("East", 10), add_wing("West", 20, min_supervisors: 1))
  EastAndWest {
    east,
    ann: add_worker("Ann", east),
    sue: add_worker("Sue", west, "supervisor"),
    bob: add_worker("Bob", west),
    cy: add_worker("Cy", west),
    di: add_worker("Di", west),
  }
}

// ## Oak and Ash, with or without Elm

// Oak needs two staff, and has three.
fn add_oak(sues_grade: Str = "supervisor") -> (Int, Worker, Worker, Worker) {
  oak = add_wing("Oak", 20)
  (oak, add_worker("Ann", oak), add_worker("Bob", oak), add_worker("Sue", oak, sues_grade))
}

// Elm needs both of its own, a supervisor and a trainee.
fn add_elm() -> (Int, Worker, Worker) {
  elm = add_wing("Elm", 18, min_supervisors: 1)
  (elm, add_worker("Sam", elm, "supervisor"), add_worker("Tia", elm, "trainee"))
}

// Ash needs its one aide.
fn add_ash() -> (Int, Worker) {
  ash = add_wing("Ash", 9)
  (ash, add_worker("Cy", ash))
}

pub data OakAndAsh { oak: Int, ash: Int, ann: Worker, bob: Worker, sue: Worker, cy: Worker }

pub fn add_oak_and_ash() -> OakAndAsh {
  (oak, ann, bob, sue) = add_oak()
  (ash, cy) = add_ash()
  OakAndAsh { oak, ash, ann, bob, sue, cy }
}

pub data OakElmAndAsh {
  oak: Int,
  elm: Int,
  ash: Int,
  ann: Worker,
  bob: Worker,
  sue: Worker,
  sam: Worker,
  tia: Worker,
  cy: Worker,
}

// The order of the wings matters, since a plan takes these shifts in order of id.
pub fn add_oak_elm_and_ash(sues_grade: Str = "supervisor") -> OakElmAndAsh {
  (oak, ann, bob, sue) = add_oak(sues_grade)
  (elm, sam, tia) = add_elm()
  (ash, cy) = add_ash()
  OakElmAndAsh { oak, elm, ash, ann, bob, sue, sam, tia, cy }
}

// The ids of a break and of the move that covers it.
pub data Relieved { rest: Int, move: Int }

// Takes a plan of one item: Cy's break from 02:30 to 03:00, with Ann to Ash.
pub fn OakAndAsh.relieve_cy(self) -> Relieved {
  taken = take_plan([item(@cy.shift, "02:30", "03:00", (@ann.shift, @ash))])
  Relieved { move: taken.int_at("departures.0.id"), rest: taken.int_at("departures.1.id") }
}
