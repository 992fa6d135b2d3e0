// What a parent can say of one child and one match. A child with a plan needs no driver or seat.
pub table Plan | label: Str {
  not_playing  | "Not playing"
  own_way      | "Own way"
}
