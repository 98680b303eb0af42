// What's shown in place of a member's name when there's no such member. Nobody may join as these.

pub table StandIn | label: Str {
  vacant          | "(vacant)"
  former_gardener | "A former gardener"
}

pub fn is_reserved(name: Str) -> Bool {
  StandIn.all.any(stand_in => name.equals_no_case_ascii(stand_in.label))
}
