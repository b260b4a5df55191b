#!/bin/sh
# Runs quizzes with several exercises that are too large. The first has to be named, whether it's too
# large to read, to count, or to count with a habit.
. "$(dirname "$0")/helpers.sh"

small() { repeated_words 4; }
too_large_to_count() { repeated_words "${1:-1000}"; }
too_large_to_read() { repeated_words 100000; }

{ too_large_to_count; too_large_to_read; } | run 'to count, and then to read'
expect_refusal 1

{ small; too_large_to_read; too_large_to_count; } | run 'to read, and then to count'
expect_refusal 3

{ small; too_large_to_count; too_large_to_count 2000; } | run 'to count, twice'
expect_refusal 3

{ small; two_genders; too_large_to_count; } | run 'with a habit, and then to count' --habits
expect_refusal 3

{ two_genders; too_large_to_read; } | run 'with a habit, and then to read' --habits
expect_refusal 1

{ too_large_to_count; two_genders; } | run 'to count, and then with a habit' --habits
expect_refusal 1
