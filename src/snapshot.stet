// Reads everything that bears on a span of time, as the core's values.
import settings
import sql { Row }
import time { Date }
import zone { Zone }
import server/db { Tx }
import ./access { Shifts }
import ./core/corrections { Entry }
import ./core/needs { Count, Dated, Rule, Wing }
import ./core/shifts { Grade, Move, Qualification, Shift, WingId }
import ./core/spans { Span }
import ./times { Time, minute_of, span_of, time_of }

// It's only complete for the span that it was loaded for.
pub data Snapshot {
  wings: List<Wing>,
  roster: List<Shift>,
  entries: Map<Int, Entry> = Map(),  // Each departure that was asked for, by its id.
}

pub fn load(edit tx: Tx, window: Span) -> Snapshot { load_with_entries(edit tx, window, []) }

// Also keeps the place that each of these departures is given in its shift. A long report has too
// many to keep them all.
pub fn load_with_entries(edit tx: Tx, window: Span, departure_ids: [Int]) -> Snapshot {
  load_among(edit tx, access.shifts(), window, departure_ids)
}

// It's complete for the time of each of these shifts that exists. They may be months apart, so the
// shifts in between aren't read.
pub fn load_around(edit tx: Tx, shift_ids: [Int]) -> Snapshot {
  named = access.shifts().where("id = any({shift_ids})")
  spans = tx.all<ShiftRow>("select * from {named}").map(row => span_of(row.starts_at, row.ends_at))
  var window = spans.first() else return Snapshot { wings: [], roster: [] }
  for span in spans { window = window.stretched_over(span) }
  beside = access.shifts().where("""
    exists (select 1 from {named} named
      where named.starts_at < shift.ends_at and named.ends_at > shift.starts_at)
    """)
  load_among(edit tx, beside, window, [])
}

fn load_among(
  edit tx: Tx,
  shifts: sql.Rows<Shifts>,
  window: Span,
  departure_ids: [Int],
) -> Snapshot {
  (from, to) = (time_of(window.start), time_of(window.end))
  ids = tx.all<Int>("select id from {access.wings()} order by id")
  var wings = List<Wing>()
  for id in ids { wings.push(load_wing(edit tx, id, from, to)) }
  (roster, entries) = load_roster(edit tx, shifts, from, to, departure_ids)
  Snapshot { wings, roster, entries }
}

// The shift has to overlap the span that was loaded.
pub fn Snapshot.index_of(self, shift_id: Int) -> Size {
  @roster.find_where(shift => shift.id == shift_id) else panic("the shift overlaps the span")
}

pub fn Snapshot.entry_of(self, departure_id: Int) -> Entry {
  @entries.get(departure_id) else panic("it was asked for, and its shift overlaps the span")
}

// ## Wings

data RuleRow is Row { starts_at: Time, rule: Rule }
data BedCountRow is Row { starts_at: Time, occupied: Count }

// Each list has the entry that's in force at `from`, and those that begin later in the span.
fn load_wing(edit tx: Tx, id: Int, from: Time, to: Time) -> Wing {
  all_rules = access.rules().where("wing_id = {id}")
  rules = tx.all<RuleRow>("""
    select * from {all_rules} where starts_at < {to} and starts_at >=
      coalesce((select max(starts_at) from {all_rules} where starts_at <= {from}), {from})
    """)

  all_counts = access.bed_counts().where("wing_id = {id}")
  counts = tx.all<BedCountRow>("""
    select * from {all_counts} where starts_at < {to} and starts_at >=
      coalesce((select max(starts_at) from {all_counts} where starts_at <= {from}), {from})
    """)

  Wing {
    id: WingId(id),
    rules: rules.map(row => Dated { start: minute_of(row.starts_at), value: row.rule }),
    occupied_beds: counts.map(row => Dated {
      start: minute_of(row.starts_at),
      value: row.occupied,
    }),
  }
}

// ## Shifts

data ShiftRow is Row { id: Int, person_id: Int, wing_id: Int, starts_at: Time, ends_at: Time }

// A departure with a wing is a move, and one without is time away.
data DepartureRow is Row {
  departure_id: Int?,  // It's none unless some were asked for.
  shift_id: Int,
  wing_id: Int?,
  is_break: Bool,
  starts_at: Time,
  ends_at: Time,
}

// A request is stopped if it computes for 250 ms without waiting, as it could if it converted all
// of a long report's departures at once.
const shifts_per_statement = 250

fn load_roster(
  edit tx: Tx,
  shifts: sql.Rows<Shifts>,
  from: Time,
  to: Time,
  departure_ids: [Int],
) -> (List<Shift>, Map<Int, Entry>) {
  in_window = shifts.where("ends_at > {from} and starts_at < {to}")
  rows = tx.all<ShiftRow>("select * from {in_window} order by id")
  held = load_qualifications(edit tx, rows.map(row => row.person_id))
  var roster = Map.of(
    rows,
    row => (
      row.id,
      Shift {
        id: row.id,
        person_id: row.person_id,
        wing: WingId(row.wing_id),
        span: span_of(row.starts_at, row.ends_at),
        qualifications: held.get(row.person_id) else [],
      },
    ),
  )

  // The ids would slow a long report by a few percent, so they're only read if one is wanted.
  id_column: sql.Fragment<DepartureRow> = if departure_ids.is_empty() {
    "null::bigint"
  } else {
    "departure.id"
  }

  var entries = Map<Int, Entry>()
  shift_ids = roster.keys()
  for batch in shift_ids.chunks(shifts_per_statement) {
    // The order matters, since the last move that was recorded wins.
    departures = tx.all<DepartureRow>("""
      select {id_column} as departure_id, shift_id, wing_id, kind = 'break' as is_break, starts_at, ends_at
      from {access.departures()} where shift_id = any({batch}) order by id
      """)
    for row in departures {
      edit shift = roster.get(row.shift_id) else panic("only these shifts' departures were read")
      span = span_of(row.starts_at, row.ends_at)
      entry: Entry = match row.wing_id {
        some(id) => {
          shift.moves.push(Move { wing: WingId(id), span })
          :move(shift.moves.size - 1)
        }
        none => {
          shift.away.push(span)
          :away(shift.away.size - 1)
        }
      }

      if row.departure_id is some(id) and departure_ids.has(id) { entries[id] = entry }
      if row.is_break {
        shift.longest_break = max(shift.longest_break, span.minutes())
      }
    }
  }

  (roster.values(), entries)
}

data QualificationRow is Row {
  person_id: Int,
  grade: Grade,
  valid_from: Date,
  valid_through: Date?,
}

fn load_qualifications(edit tx: Tx, people: [Int]) -> Map<Int, List<Qualification>> {
  home_zone = settings.Given<Zone>.get()
  rows = tx.all<QualificationRow>(
    "select * from {access.qualifications()} where person_id = any({people})"
  )

  var held = Map<Int, List<Qualification>>()
  for row in rows {
    span = times.span_of_days(home_zone, row.valid_from, row.valid_through) else continue
    held.get_or_insert(row.person_id, []).push(Qualification { grade: row.grade, span })
  }

  held
}
