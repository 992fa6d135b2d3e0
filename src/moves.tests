// A coach moves a match about while two families share a ride to it. After each step, and for days
// afterwards, their notices are compared with a plain model, which knows nothing of the server's
// code.
import calls { Seen }
import server/scenarios { wait }
import ../share/wording
import ./club { away, moment, on, saturday, sunday, time_now, wait_until }
import ./families { Family, offering, taking, withdrawing }
import ./main { play }
import ./match_day { MatchDay }
import ./matches { Fixture }
import ./rides
import ./notices

// When the match may be played, earliest first. `monday` is that of its week.
table Slot       | date: Str    | starts: Str | ends: Str | monday: Str {
  early_saturday | saturday     | "10:00"     | "11:15"   | "2027-03-01"
  late_saturday  | saturday     | "16:00"     | "17:15"   | "2027-03-01"
  on_sunday      | sunday       | "10:00"     | "11:15"   | "2027-03-01"
  early_monday   | "2027-03-08" | "00:15"     | "01:30"   | "2027-03-08"
  late_monday    | "2027-03-08" | "18:00"     | "19:15"   | "2027-03-08"
}

fn Slot.leaves_at(self) -> Moment { moment(@date, @starts) - 30m }
fn Slot.notices_go_at(self) -> Moment { moment(@date, @ends) + 12h }

// What a notice is about, and the words that it's known by.
table News | words: Str {
  of_ride  | "Noor no longer has a ride"
  of_offer | "Your offer of seats"
  of_seat  | "The Vries family has"
  of_match | "MO12-1 against Laren"
}

type Household = vries | bakker

type Step =
  | move(Slot)
  | switch_offer  // The Bakkers offer seats, or withdraw them.
  | switch_seat   // Noor takes a seat, or gives it back.
  | switch_match  // The match is canceled, or put back on.
  | call_off_and_delete
  | dismiss(Household, News)
  | wait_five_hours
  | wait_to_leave(is_a_minute_early: Bool)

type Steps = List<Step> where it.size <= 20

// `of_way_home` has the news whose latest words should say that Noor may have left with the
// Bakkers.
data Model {
  slot: Slot = :early_saturday,
  is_on: Bool = true,
  is_deleted: Bool = false,
  has_offer: Bool = true,
  has_seat: Bool = true,
  unread: List<(Household, News)> = [(:bakker, :of_seat)],
  of_way_home: List<News> = [],
}

fn Model.tell(edit self, household: Household, news: News) {
  @of_way_home.retain(it => it != news)
  if not @unread.has((household, news)) { @unread.push((household, news)) }
}

fn Model.clear(edit self, household: Household, news: News) {
  @unread.retain(it => it != (household, news))
}

fn Model.end_offer(edit self) {
  if @has_seat { @tell(:vries, :of_ride) }
  @clear(:bakker, :of_seat)
  @has_offer = false
  @has_seat = false
}

fn Model.announce(edit self, ends_rides: Bool, now: Moment) {
  for household in Household.all { @tell(household, :of_match) }
  if ends_rides and @has_offer {
    may_have_left = @has_seat and now >= @slot.leaves_at()
    @tell(:bakker, :of_offer)
    @end_offer()
    if may_have_left { @of_way_home = [:of_ride, :of_offer] }
  }
}

fn Model.shown(self, household: Household, now: Moment) -> List<News> {
  if now >= @slot.notices_go_at() { return [] }
  News.all.filter(news => @unread.has((household, news)))
}

// Whether the step can be taken. That others are refused is tested elsewhere.
fn Model.allows(self, step: Step, now: Moment) -> Bool {
  can_change = not @is_deleted and now < moment(@slot.date, @slot.ends)
  is_open = @is_on and now < @slot.leaves_at()
  match step {
    :move(to) => can_change and @is_on and to != @slot and now < moment(to.date, to.ends)
    :switch_offer => if @has_offer { can_change } else { is_open }
    :switch_seat => if @has_seat { can_change } else { is_open and @has_offer }
    :switch_match | :call_off_and_delete => can_change
    :dismiss(household, news) => @shown(household, now).has(news)
    :wait_five_hours => true
    :wait_to_leave(_) => now < @slot.leaves_at() - 1m
  }
}

fn Model.apply(edit self, step: Step, now: Moment) {
  match step {
    :move(to) => {
      @announce(to.date != @slot.date, now)
      @slot = to
    }
    :switch_offer => if @has_offer {
      @end_offer()
    } else {
      @has_offer = true
      @clear(:bakker, :of_offer)
    }
    :switch_seat => {
      @has_seat = not @has_seat
      @tell(:bakker, :of_seat)
      if @has_seat { @clear(:vries, :of_ride) }
    }
    :switch_match => {
      @announce(true, now)
      @is_on = not @is_on
    }
    :call_off_and_delete => {
      if @is_on { @apply(:switch_match, now) }
      @is_deleted = true
    }
    :dismiss(household, news) => @clear(household, news)
    :wait_five_hours | :wait_to_leave(_) => {}
  }
}

// ## The real club

data Real { day: MatchDay, game: Fixture }

fn Real.family(self, household: Household) -> Family {
  if household is :vries { @day.vries } else { @day.bakker }
}

// `model` is as it was before the step.
fn Real.apply(edit self, step: Step, model: Model) {
  MatchDay { club, vries, bakker, noor, .. } = copy @day
  match step {
    :move(to) => @game = club.change(@game, away("Laren", to.date, "{to.starts}-{to.ends}"))
    :switch_offer => if model.has_offer {
      riders: List<Text> = if model.has_seat { [noor] } else { [] }
      bakker.parent.send(withdrawing(@game, riders))
    } else {
      bakker.parent.send(offering(@game, 2))
    }
    :switch_seat => if model.has_seat {
      vries.parent.send(Server.rides.give_back(@game.id, bakker.id, noor))
    } else {
      vries.parent.send(taking(@game, bakker, noor))
    }
    :switch_match => @game = club.set_canceled(@game, model.is_on)
    :call_off_and_delete => {
      _ = club.set_canceled(@game, true)
      club.coach.send(Server.matches.delete(@game.id))
    }
    :dismiss(household, news) => {
      parent = @family(household).parent
      for notice in parent.send(Server.notices.mine()) {
        if notice.text.starts_with(news.words) {
          parent.send(Server.notices.dismiss(Seen.of(notice)))
        }
      }
    }
    :wait_five_hours => wait(5h, jumps: 1)
    :wait_to_leave(is_a_minute_early) => wait(
      model.slot.leaves_at() - time_now() - (if is_a_minute_early { 1m } else { 0m }),
      jumps: 1,
    )
  }
}

fn Real.check_notices(self, model: Model) {
  for household in Household.all {
    expected = model.shown(household, time_now())
    listed = @family(household).parent.send(Server.notices.mine())
    expect News.all.filter(news => listed.any(it => it.text.starts_with(news.words))) == expected
    expect listed.map(it => "{it.day.monday()}") == expected.map(_ => Text(model.slot.monday))

    // Whatever it replaced, the notice about a match that's on says when and where that is.
    slot = model.slot
    when = "{wording.long_date(on(slot.date))}, {slot.starts}–{slot.ends}"
    ending = if model.is_on { "{when}, at Sportpark Laren, 30 minutes away." } else { "canceled." }
    for notice in listed {
      if notice.text.starts_with(News.of_match.words) { expect notice.text.ends_with(ending) }
    }

    // The other family and the way home come up exactly if Noor may have been in their car.
    other = if household is :vries { "Bakker family" } else { "Vries family" }
    for news in [News.of_ride, News.of_offer] {
      text = listed.first_where(it => it.text.starts_with(news.words))?.text else continue
      expect text.contains(other) == model.of_way_home.has(news)
      expect text.ends_with(" home.") == model.of_way_home.has(news)
    }
  }
}

test "however a match is moved, its notices show for as long as the model says" (steps: Steps)
    with scenarios {
  set_time_limit(5m)
  play(() => {
    day = MatchDay(seats: 2)
    wait_until(saturday, "01:00")
    var real = Real { day, game: day.laren }, model = Model {}
    for step in steps {
      now = time_now()
      if not model.allows(step, now) { continue }
      real.apply(step, model)
      model.apply(step, now)
      real.check_notices(model)
    }

    // A notice that kept any earlier times would go at one of these moments.
    for slot in Slot.all {
      for at in [slot.notices_go_at() - 1m, slot.notices_go_at()] {
        if at > time_now() { wait(at - time_now(), jumps: 1) }
        real.check_notices(model)
      }
    }
  })
}
