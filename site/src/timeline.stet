// Draws trips as bars along the hours of a day, so that an overlap can be seen at a glance. The
// rows beside it say the same in words, so screen readers skip it.
import time { Date }
import zone { LocalTime }
import ../../src/week { WeekClash, WeekMatch }
import ./glance

const max_hour_labels = 7

// The hours that are drawn, counted from the start of `day`.
data Scale { day: Date, first_hour: i32, last_hour: i32 } where first_hour < last_hour

fn Scale.hours(self) -> Int { Int(@last_hour) - @first_hour }

fn minutes_into(day: Date, at: LocalTime) -> Int {
  (time.days_between(day, at.date) * 24 + at.time.hour) * 60 + at.time.minute
}

fn Scale.new(day: Date, games: [WeekMatch]) -> Scale {
  first = games.map(game => minutes_into(day, game.fixture.leaves)).min() else 0
  last = games.map(game => minutes_into(day, game.fixture.is_back)).max() else 0
  first_hour = i32(first.floor_div(60))
  Scale { day, first_hour, last_hour: max(i32(last.ceil_div(60)), first_hour + 1) }
}

fn Scale.labeled_hours(self) -> List<Int> {
  step = (@hours() + 1).ceil_div(max_hour_labels)
  var labeled = List<Int>()
  for hour in Int(@first_hour)..=Int(@last_hour) by step { labeled.push(hour) }
  labeled
}

// How far along the scale a time is, in percent.
fn Scale.place(self, at: LocalTime) -> F64 { @place_hour(F64(minutes_into(@day, at)) / 60.0) }

fn Scale.place_hour(self, hour: F64) -> F64 { (hour - F64(@first_hour)) * 100.0 / F64(@hours()) }

pub view Timeline(games: [WeekMatch], day: Date, clash: read WeekClash? = none) {
  live scale = Scale(day, games)
  live dashed = games.filter(game => not game.needs_driver)

  <div class="timeline" aria-hidden="true">
    <div class="names">
      for game in games key game.fixture.id {
        <div>
          <span>{glance.who(game)}</span>
          if glance.not_playing(game) is some(names) { <s>{names}</s> }
        </div>
      }
    </div>
    <div class="lanes">
      for hour in @scale.labeled_hours() {
        <div class="hour" style.left="{@scale.place_hour(F64(hour))}%">
          <span>"{hour.floor_mod(24).zero_pad(2)}:00"</span>
        </div>
      }
      if clash is some(short) {
        <Bar class="shortage" scale={@scale} from={short.from} until={short.until}/>
      }
      for game in games key game.fixture.id { <Lane scale={@scale} game={game}/> }
    </div>
    <p class="legend">
      "Solid is the match, and the rest is travel."
      if @dashed.any(game => game.players.any(player => player.plan is not none)) {
        " Dashed needs none of your drivers."
      } else if not @dashed.is_empty() {
        " Dashed is a ride with another family."
      }
      if games.any(game => glance.not_playing(game) is not none) {
        " A child who's struck out isn't playing."
      }
    </p>
  </div>
}

view Lane(scale: Scale, game: WeekMatch) {
  live details = game.fixture.details

  <div
    class="lane lane-{glance.hue(game)}"
    class.needs-no-driver={not game.needs_driver}
    class.skipped={glance.is_skipped(game)}
  >
    <Bar class="trip" scale={scale} from={game.fixture.leaves} until={game.fixture.is_back}/>
    <Bar
      class="play"
      scale={scale}
      from={LocalTime { date: @details.date, time: @details.starts }}
      until={LocalTime { date: @details.date, time: @details.ends }}
    >
      {@details.opponent}
    </Bar>
  </div>
}

view Bar(scale: Scale, from: LocalTime, until: LocalTime, children: view(), ...div) {
  <div
    style.left="{scale.place(from)}%"
    style.width="{scale.place(until) - scale.place(from)}%"
    ...
  >
    children()
  </div>
}
