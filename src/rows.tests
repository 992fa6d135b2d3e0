import time
import ./match_day { laren_title }

test "an earlier release's notice is tied to the offer that its words are about" {
  (text, tie) = each(
    ("The Bakker family has offered seats to {laren_title}.", Tie.their_offer),
    ("The Bakker family family has offered seats to {laren_title}.", :their_offer),
    ("The Vries family has taken a seat in your car to {laren_title}.", :our_offer),
    (
      "The Vries family has given back a seat in your car to {laren_title}. It now has none.",
      :our_offer,
    ),
    (
      "The Smit family has changed where to meet for {laren_title}: My family has taken a seat in the bar",
      :no_offer,
    ),
    ("Your offer of seats to {laren_title} has ended, because the match was canceled.", :no_offer),
    ("{laren_title} has been canceled.", :no_offer),
  )

  (at, expires) = (Moment.epoch(), Moment.epoch() + 36h)
  day = time.date(at + 24h)
  expect Notice.upgrade(NoticeV1 { text, follows_name: false, at, day, expires })
    == Notice { text, follows_name: false, at, day, expires, tie }
}
