// The rows that the server saves, and the indexes that find them. car.stet has one more.
import time { Date }
import unicode
import server/private_rows { Private }
import server/store
import ../share/plan { Plan }
import ./car { Car }
import ./notices/topics { NoticeKey, Topic }

// A form shows the message that follows each `where`.
pub type UserName = Text
  where not it.is_blank() and it.char_count() <= 100, "Enter a name of up to 100 characters."

pub type Name = Text
  where not it.is_blank() and it.char_count() <= 60, "Enter a name of up to 60 characters."

pub type Note = Text where it.char_count() <= 300, "Keep the note to 300 characters."

// ## Teams

pub type CoachIds = List<Text> where it.size <= 10, "A team can have up to 10 coaches."

pub data Team { name: Name, coach_ids: CoachIds = [] }

pub data TeamIndexes { name: store.Index<Text> }

pub TeamIndexes is store.Indexes<Text, Team> {
  fn add_keys(edit self, _id: Text, team: Team) { @name.add_unique(unicode.name_key(team.name)) }
}

// ## Matches

pub type Side = home | away

pub type Place = Text
  where not it.is_blank() and it.char_count() <= 150, "Enter a place of up to 150 characters."

pub type TravelMinutes = Int where 0 <= it <= 300, "Enter from 0 to 300 minutes."

// The search for clashes counts on this, so the claim keeps it in step with that type.
pub const longest_travel = 1m * TravelMinutes(300)
claim every minutes: TravelMinutes { 1m * minutes <= longest_travel }

// `match` is one of Stet's own words, so a variable that holds one of these is called `game`.
pub data Match {
  team_id: Text,
  opponent: Name,
  side: Side,
  place: Place,
  starts: Moment,
  ends: Moment,
  travel_minutes: TravelMinutes,  // each way
  note: Note,
  is_canceled: Bool = false,
} where starts < ends

// A match starts and ends on one day, which has 25 hours when the clocks go back.
pub const longest_match = 25h

pub fn Match.leaves_at(self) -> Moment { @starts - 1m * @travel_minutes }
pub fn Match.is_back_at(self) -> Moment { @ends + 1m * @travel_minutes }
pub fn Match.trip_includes(self, at: Moment) -> Bool { @leaves_at() <= at < @is_back_at() }

// A match is under way from when it's time to leave for it.
pub type Phase = upcoming | under_way | over

pub fn Match.phase(self, now: Moment) -> Phase {
  if now >= @ends { :over } else if now >= @leaves_at() { :under_way } else { :upcoming }
}

// All that's kept of a match once it's deleted.
pub data MatchTimes { starts: Moment, ends: Moment }

pub fn Match.times(self) -> MatchTimes { MatchTimes { starts: @starts, ends: @ends } }

pub data MatchIndexes { team: store.Index<Text>, start: store.Index<(Text, Moment)> }

pub MatchIndexes is store.Indexes<Text, Match> {
  fn add_keys(edit self, _id: Text, game: Match) {
    @team.add(game.team_id)
    @start.add((game.team_id, game.starts))
  }
}

// ## Households
// Whatever is Private is owned by its household, and only access.stet can look inside it.

pub type DriverCount = Int where 0 <= it <= 9, "Enter from 0 to 9 drivers."

pub type Phone = Text
  where it.size <= 25 and it.bytes.all(c => c is '0'..='9' | ' ' | '+' | '-' | '(' | ')'),
    "Enter a phone number, such as 06 1234 5678."

pub data Household { name: Name, drivers: DriverCount, phone: Private<Phone> }

pub data ParentIndexes { household: store.Index<Text> }

pub ParentIndexes is store.Indexes<Text, Text> {
  fn add_keys(edit self, _user_id: Text, household_id: Text) { @household.add(household_id) }
}

// Whoever has the code may join the household, once.
pub data Invitation { code: Text, inviter_id: Text, expires: Moment }

pub data InvitationIndexes { code: store.Index<Text> }

pub InvitationIndexes is store.Indexes<Text, Invitation> {
  fn add_keys(edit self, _household_id: Text, invitation: Invitation) {
    @code.add_unique(invitation.code)
  }
}

pub data FeedIndexes { code: store.Index<Text> }

pub FeedIndexes is store.Indexes<Text, Text> {
  fn add_keys(edit self, _user_id: Text, code: Text) { @code.add_unique(code) }
}

pub type TeamIds = List<Text> where it.size <= 4, "A child can be in up to 4 teams."

pub data Child { name: Private<Name>, team_ids: TeamIds }

pub data ChildIndexes { team: store.Index<Text> }

pub ChildIndexes is store.Indexes<(Text, Text), Child> {
  fn add_keys(edit self, _key: (Text, Text), child: Child) {
    for team_id in child.team_ids { @team.add(team_id) }
  }
}

// ## Rides

pub data CarIndexes {
  driver: store.Index<Text>,
  passenger: store.Index<Text>,
  seat: store.Index<(Text, Text)>,
}

pub CarIndexes is store.Indexes<(Text, Text), Car> {
  fn add_keys(edit self, key: (Text, Text), offered: Car) {
    claim every id: Text { @driver.has(id) == ((old @driver).has(id) or id == key.1) }
    claim every id: Text {
      @passenger.has(id) == ((old @passenger).has(id) or offered.seats_child(id))
    }

    claim every seat: (Text, Text) {
      @seat.has(seat)
        == ((old @seat).has(seat) or (seat.0 == key.0 and offered.seats_child(seat.1)))
    }

    (match_id, driver_id) = key
    @driver.add(driver_id)
    for passenger in offered.passengers {
      @passenger.add(passenger.child_id)

      // The store refuses any change that would give a child two seats to one match.
      @seat.add_unique((match_id, passenger.child_id))
    }
  }
}

pub data RequestIndexes { household: store.Index<Text> }

pub RequestIndexes is store.Indexes<(Text, Text), Moment> {
  fn add_keys(edit self, key: (Text, Text), _asked: Moment) { @household.add(key.1) }
}

// ## Plans

// The household, the child and the match.
pub type PlanKey = (Text, Text, Text)

pub data PlanIndexes { game: store.Index<Text> }

pub PlanIndexes is store.Indexes<PlanKey, Plan> {
  fn add_keys(edit self, key: PlanKey, _plan: Plan) {
    (_, _, match_id) = key
    @game.add(match_id)
  }
}

// ## Notices

// The offer whose end takes a notice along. A notice about another family is either of an offer
// that they've made, or of their seats in ours.
pub type Tie = no_offer | their_offer | our_offer

// With `follows_name`, the text is about one of the household's children, and their name is put
// before it as it's shown. Whoever caused the notice may not be allowed to read that.
//
// `day` and `expires` are from the match's times when this was written, and a move leaves them
// behind. They only count for a match that the first release deleted.
pub data Notice {
  text: Text,
  follows_name: Bool,
  at: Moment,
  day: Date,
  expires: Moment,
  tie: Tie = :no_offer,
}

pub Notice is store.Row {
  version = 2

  // Version 1 had no tie, so only its words tell which it is.
  fn upgrade(take old: NoticeV1) -> Notice {
    news = old.text.cut_text(" family has ").1 else ""
    tie: Tie = if news.starts_with("offered seats to ") {
      :their_offer
    } else if news.starts_with("taken a seat in ") or news.starts_with("given back a seat in ") {
      :our_offer
    } else {
      :no_offer
    }

    Notice {
      text: old.text,
      follows_name: old.follows_name,
      at: old.at,
      day: old.day,
      expires: old.expires,
      tie: if old.follows_name { :no_offer } else { tie },
    }
  }
}

data NoticeV1 { text: Text, follows_name: Bool, at: Moment, day: Date, expires: Moment }
pub NoticeV1 is store.Row

// `car` is the key of the car that a notice is tied to.
pub data NoticeIndexes { car: store.Index<(Text, Text)> }

pub NoticeIndexes is store.Indexes<NoticeKey, Private<Notice>> {
  fn add_keys(edit self, key: NoticeKey, saved: Private<Notice>) {
    (household_id, match_id, topic) = key
    :family(other_id) = Topic.read(Str(topic)) else return
    match saved.read_for_index(@car).tie {
      :their_offer => @car.add((match_id, other_id))
      :our_offer => @car.add((match_id, household_id))
      :no_offer => {}
    }
  }
}
