fn kind_of_text(text: Str) -> LineKind { kind_of(Line { number: 1, text }) }

test kind_of_text {
  "Types are suites"            => :type_list
  "rooms 101 to 110 are suites" => :rooms
  "Room 101 are suites"         => :rooms
  "days  off are Sundays"       => :days_off
  "Dust: daily"                 => :rule
  "Dust:"                       => :rule
  "Room checks: daily"          => :rule
  "days off are: Sundays"       => :rule
  "Dust: takes 5 minutes"       => :workload
  "Dust: Includes."             => :workload
  "Dust daily"                  => :unknown
  "days off are."               => :unknown
  "Types aren't mixed"          => :unknown
}
