#!/bin/sh
# Runs a word bank that's too large only with --habits. It has to be refused in time.
. "$(dirname "$0")/helpers.sh"

two_genders > quiz
run 'two genders' quiz
expect_text 'Check with --habits.'

run 'two genders with habits' quiz --habits
expect_refusal 1
