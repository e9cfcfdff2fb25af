// What a question is about. `hue` is one of the look's six colors for a badge.
pub table Topic | label: Str           | hue: Int {
  work          | "The work itself"    | 1
  tools         | "Tools and access"   | 2
  pay           | "Pay and benefits"   | 3
  time_off      | "Hours and time off" | 4
  people        | "People and customs" | 5
  office        | "Around the office"  | 6
}
