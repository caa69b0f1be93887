// What a thread can be about. `hue` is the color of its badge.
pub table Topic | label: Str      | hue: Literal {
  pay           | "Pay"           | "hue-1"
  leadership    | "Leadership"    | "hue-2"
  workload      | "Workload"      | "hue-3"
  culture       | "Culture"       | "hue-4"
  careers       | "Careers"       | "hue-5"
  other         | "Anything else" | "hue-6"
}
