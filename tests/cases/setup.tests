// Which setups are refused.

import /quiettrack { Finder, Setup, SetupProblem }
import /src/feed { Limits }
import ./scripts { setup_of, setup_with_nights, setup_with_reminders, usual }

expect Finder(setup_of("AB", "Z")) fails SetupProblem.unknown_section("Z")
expect Finder(setup_of("AB", "A A")) fails :repeated_site("A")
expect Finder(setup_of("AB", "A", Limits { ..usual, max_unseen: 0s })) fails :invalid_limits
expect Finder(Setup { ..setup_of("AB", ""), sections: ["A", "A"] }) fails :repeated_section("A")

expect Finder(setup_of("AB", "A", Limits { ..usual, max_delay: -1us })) fails :invalid_limits

test "nights have some length, are in order, and don't overlap or begin before the record" {
  nights = each("50..50", "60..50", "0..100 99..200", "200..300 0..100", "-1..100")
  expect Finder(setup_with_nights(nights, each(0m, 60m))) fails :invalid_nights
}

test "a job is neither negative nor longer than any night" {
  (nights, job) = each(("0..100", 101m), ("0..100", -1m), ("", -1us), ("0..200 200..300", 101m))
  expect Finder(setup_with_nights(nights, job)) fails :invalid_job("B")
}

test "nights may touch, a job may fill one, and there needn't be any" {
  _ = Finder(setup_with_nights(each("0..100 100..200", ""), 100m))
}

test "a reminder's label can't be empty, but may be listed twice" {
  expect Finder(Setup { ..setup_with_reminders(), reminders: ["BLOK", ""] }) fails :empty_reminder
  _ = Finder(Setup { ..setup_with_reminders(), reminders: ["BLOK", "BLOK"] })
}
