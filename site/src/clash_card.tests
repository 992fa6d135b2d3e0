import time { Date, TimeOfDay }
import zone { LocalTime }

type Days = Int where 0 <= it <= 360

test "clashes that end on different days have different headings" (shorter: Days) {
  first = Date.parse("2027-03-02") else panic("not a date")
  for longer in shorter + 1..=360 { expect heading(first, shorter) != heading(first, longer) }
}

fn heading(first: Date, days: Int) -> Text {
  last = first.plus_days(days) else panic("not a date")
  when(WeekClash {
    from: LocalTime { date: first, time: TimeOfDay { hour: 9, minute: 30, second: 0, ms: 0 } },
    until: LocalTime { date: last, time: TimeOfDay { hour: 11, minute: 0, second: 0, ms: 0 } },
    needed: 1,
    available: 0,
    trips: [],
  })
}
