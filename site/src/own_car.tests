type Subscriber = Int where 10_000_000 <= it <= 99_999_999

test "however a mobile number is written, its link dials it" (subscriber: Subscriber) {
  (written, dialed) = each(
    ("06", "06"),
    ("(06)", "06"),
    ("(0)6", "06"),
    ("+31 6", "+316"),
    ("(+31) 6", "+316"),
    ("+31 (0)6", "+316"),
    ("+31(0) 6", "+316"),
    ("0031 (0)6", "00316"),
  )

  (digits, gap) = ("{subscriber}", each("", " ", "-", " - "))
  link = link_to_call("{written}{gap}{digits[..4]}{gap}{digits[4..]}")
  expect "{link}" == "tel:{dialed}{digits}"
}
