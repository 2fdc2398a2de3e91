// Small rosters for the tests, on a night that runs from minute 0 to minute 600.
import ./needs { Dated, Rule, Wing }
import ./shifts { Grade, Qualification, Shift, WingId }
import ./spans { Span }

pub const east = WingId(1)
pub const west = WingId(2)
pub const night = Span { start: 0, end: 600 }

pub fn span(start: Int, end: Int) -> Span { Span { start, end } }

// A shift for the whole night, by the person with the same id.
pub fn on_duty(id: Int, wing: WingId, grade: Grade) -> Shift {
  qualifications: List<Qualification> = [Qualification { grade, span: night }]
  Shift { id, person_id: id, wing, span: night, qualifications }
}

// A wing that needs one of its staff for every ten residents, all night.
pub fn wing_with(id: WingId, residents: Int, min_supervisors: Int = 0) -> Wing {
  rule = Rule { residents_per_staff: 10, min_staff: 0, min_supervisors }
  Wing {
    id,
    rules: [Dated { start: 0, value: rule }],
    occupied_beds: [Dated { start: 0, value: residents }],
  }
}
