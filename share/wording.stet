// Phrases that both the page and the server write.
import time { Date, TimeOfDay }

const weekdays: [Str; 7] = [
  "Monday", "Tuesday", "Wednesday", "Thursday", "Friday", "Saturday", "Sunday",
]

pub fn weekday(date: Date) -> Str { weekdays[date.weekday() - 1] }
pub fn day_and_month(date: Date) -> Text { "{date.day} {time.month_names[date.month - 1]}" }

// As in "Saturday 6 March".
pub fn long_date(date: Date) -> Text { "{weekday(date)} {day_and_month(date)}" }

// As in "Sat 6 Mar".
pub fn short_date(date: Date) -> Text {
  "{weekday(date).first_bytes(3)} {date.day} {time.month_names[date.month - 1].first_bytes(3)}"
}

// As in "MO12-1 against Laren on Saturday 6 March".
pub fn match_title(team: Str, opponent: Str, date: Date) -> Text {
  "{team} against {opponent} on {long_date(date)}"
}

pub fn clock(at: TimeOfDay) -> Text { "{at.hour.zero_pad(2)}:{at.minute.zero_pad(2)}" }
pub fn hours(from: TimeOfDay, until: TimeOfDay) -> Text { "{clock(from)}–{clock(until)}" }

// As in "Noor, Sem and Fien".
pub fn listed(names: [Text]) -> Text {
  last = names.last() else return ""
  if names.size == 1 { last } else { "{names[..names.size - 1].join(", ")} and {last}" }
}

expect listed([]) == "" and listed(["Noor"]) == "Noor"
expect listed(["Noor", "Sem", "Fien"]) == "Noor, Sem and Fien"
