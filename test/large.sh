#!/bin/sh
# Runs the built program, $PROGRAM, on many sites and on many interrupted recoveries.
set -e

expect_line() {
  grep -qxF -- "$1" out || { echo "expected '$1', but the output ends with: $(tail -5 out)"; exit 1; }
}

# Of 1,001 sites, 500 have to wait and 501 can finish.
votes=yes
for _ in $(seq 1000); do votes=$votes,yes; done
"$PROGRAM" "$votes" all:3 2-1001:8 3-1001:7 1-500/501-1001 > out
expect_line 'Result: sites 501-1001 committed; sites 1-500 undecided.'

# Of 1,001 sites, every other one is an observer, and the last outweighs the rest.
weights=
for _ in $(seq 500); do weights=${weights}0,1999,; done
"$PROGRAM" --weights "${weights}1000000" "$votes" all:3 2-1001:8 1-1000/1001 > out
expect_line 'Result: site 1001 committed; sites 1-1000 undecided.'
grep -qF '(has weight 999500, needs 999751, lacks site 1001)' out

# With --prefer-commit, it takes every one of 1,001 sites to save the transaction.
"$PROGRAM" --prefer-commit "$votes" all:1 none all > out
expect_line 'Result: sites 1-1001 committed.'
"$PROGRAM" --prefer-commit "$votes" all:1 none 1-1000 > out
expect_line 'Result: sites 1-1000 aborted; site 1001 undecided.'

# If 500 of them missed the request to vote, the stand-in names them all.
"$PROGRAM" --prefer-commit "$votes" 1,3-502:1 none 1,3-502:4 all > out
grep -qF "site 1 proposed abort in attempt 2: every site backed it, but sites 2,503-1001 hadn't voted" out
expect_line 'Result: sites 1-1001 aborted.'

# Ten thousand stand-ins each crash just before they can decide.
phases=$(for _ in $(seq 5000); do echo none 1,2:8 none 2,3:8; done)
"$PROGRAM" --quiet yes,yes,yes all:3 $phases none all > out
expect_line '  site 1  committed  a majority acknowledged attempt 10002'
expect_line 'Result: sites 1-3 committed.'

code=0
"$PROGRAM" yes,maybe > out 2>&1 || code=$?
[ "$code" = 2 ]
expect_line "finish: votes: a vote is yes or no, not 'maybe'"

code=0
"$PROGRAM" yes,yes 2> out > /dev/full || code=$?
[ "$code" = 1 ]
expect_line 'finish: output was lost: "standard output": the disk is full'
