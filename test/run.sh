#!/bin/sh
# Takes reports far larger than a real one through the built program, $PROGRAM, and back.
set -eu

# Runs the program, saves what it prints in the files out and err, and checks its exit code.
expect_exit() {
  expected=$1
  shift
  code=0
  "$PROGRAM" "$@" > out 2> err || code=$?
  if [ "$code" != "$expected" ]; then
    echo "$*: expected exit code $expected, but got $code: $(head err)"
    exit 1
  fi
}

expect_within_limit() {
  awk 'length > 160 { print "over the limit: " $0; exit 1 }' "$1"
}

# Base's output has to be the report, followed by two lines for the acknowledgement.
expect_report() {
  sed '$d' out | sed '$d' | cmp - "$1"
}

write_report() {
  awk -v day="$1" 'BEGIN {
    print "report 2027-01-0" day
    for (i = 0; i < 10000; i++) {
      printf "fuel drum=D%d litres=%d.5\n", i, 5000 + i * 37 % 1000 - day
      printf "fault note=\"Seal %d cracked at −40 °C\"\n", i
    }
  }' > "day$1"
}

cat > layout.txt <<END
limit 160
record fuel routine
  drum text
  litres number 1
record fault urgent
  note text
END
write_report 1
write_report 2

# The first day goes in full. Every seventh message is lost, and the rest arrive out of order.
expect_exit 0 pack day1
mv out full
expect_within_limit full
awk 'NR % 7 != 0' full | sort -r > pasted
expect_exit 3 unpack pasted
grep '^NEED' out > request
expect_within_limit request
expect_exit 0 reply request
mv out again
awk 'NR % 7 == 0' full | cmp - again
expect_exit 0 unpack again
expect_report day1
tail -n 1 out > ack
expect_exit 0 reply ack

# The second day goes as differences, in less than a third of the messages.
expect_exit 0 pack day2
mv out differences
expect_within_limit differences
[ $(($(wc -l < differences) * 3)) -lt "$(wc -l < full)" ]
expect_exit 0 unpack differences
expect_report day2

# Base's whole output gets no warning, but a stray reply at the end of it does.
mv out received
expect_exit 0 reply received
sed 's/^/18:02 /' ack >> received
expect_exit 3 reply received
grep -q "^traverse: line 20004: didn't follow" err

# With five messages, only urgent records go, and both ends warn that some were left out.
expect_exit 3 pack day2 --max-messages 5
mv out rationed
[ "$(wc -l < rationed)" -eq 5 ]
expect_exit 3 unpack rationed
grep -q '^fault' out
[ "$(grep -c '^fuel' out)" -eq 0 ]

# Base has acknowledged all of that day, so none of it waits. Nearly all of a new day does.
expect_exit 0 queue
[ ! -s out ]
write_report 3
expect_exit 3 pack day3 --max-messages 5
mv out rationed
expect_exit 3 unpack rationed
grep '^fault' out > on_time
expect_exit 3 queue
sed -E 's/^(urgent|routine) //' out > waiting
sort day3 > sorted
sort on_time waiting | cmp - sorted

# The same records wait once that day's line and one of theirs are damaged, and mended as advised.
mv out listed
sed -e '/^queue report 2027-01-03/s/q/#/' -e '/^queue waiting .* drum=D77 /s/ue/v/' convoy.log > bad.log
for damage in '^#ueue' '^qvue'; do
  expect_exit 1 queue --log bad.log
  grep -q 'again until base has them: 2027-01-03$' err
  grep -v "$damage" bad.log > mended.log
  mv mended.log bad.log
done
expect_exit 0 pack day3 --log bad.log
expect_exit 3 queue --log bad.log
cmp out listed

# The rest of it goes late, with the next day.
write_report 4
expect_exit 0 pack day4 --catch-up
mv out caught_up
expect_within_limit caught_up
expect_exit 0 unpack caught_up
echo '# Late: that is all.' | cat day4 waiting - > both
expect_report both
mv out received
cp convoy.log radio.log
expect_exit 0 reply received
expect_exit 0 queue
[ ! -s out ]

# An ACK by date leaves just the same log. The second day was packed twice, so it needs its code.
printf 'ACK 2027-01-02\nACK 2027-01-04\n' > call
expect_exit 3 reply call --log radio.log
grep -q '^traverse: line 1: ignored an ACK of 2027-01-02, which could mean' err
cmp radio.log convoy.log

# Each of very many words after a reply gets its warning.
awk 'BEGIN { printf "ACK 2027-01-04"; for (i = 0; i < 20000; i++) printf " and 2027-01-01" }' > call
expect_exit 3 reply call
[ "$(grep -c "didn't follow '2027-01-01'" err)" -eq 20000 ]
