import time

const laren = "MO12-1 against Laren on Saturday 6 March"

test "an earlier release's notice is tied to the offer that its words are about" {
  (text, tie) = each(
    ("The Bakker family has offered seats to {laren}.", Tie.their_offer),
    ("The Bakker family family has offered seats to {laren}.", :their_offer),
    ("The Vries family has taken a seat in your car to {laren}.", :our_offer),
    ("The Vries family has given back a seat in your car to {laren}. It now has none.", :our_offer),
    (
      "The Smit family has changed where to meet for {laren}: My family has taken a seat in the bar",
      :no_offer,
    ),
    ("Your offer of seats to {laren} has ended, because the match was canceled.", :no_offer),
    ("{laren} has been canceled.", :no_offer),
  )

  (at, expires) = (Moment.epoch(), Moment.epoch() + 36h)
  day = time.date(at + 24h)
  expect Notice.upgrade(NoticeV1 { text, follows_name: false, at, day, expires })
    == Notice { text, follows_name: false, at, day, expires, tie }
}
