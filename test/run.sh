#!/bin/sh
# Tests the output and exit codes of the built program, $PROGRAM. It runs in an empty folder.
set -eu

# Runs a command, saves what it prints in the files out and err, and checks its exit code.
expect_exit() {
  expected_code=$1
  shift
  code=0
  "$@" > out 2> err || code=$?
  if [ "$code" != "$expected_code" ]; then
    echo "$*: expected exit code $expected_code, but got $code: $(cat err)"
    exit 1
  fi
}

expect_text() {
  grep -qF -- "$2" "$1" || { echo "expected '$2' in $1, but got: $(cat "$1")"; exit 1; }
}

cat > budget.txt <<'END'
start 2027-02-01
cash 100
bill Car: 100.01, monthly on 31
END
expect_exit 0 "$PROGRAM" budget.txt
expect_text out 'Lowest point: -$0.01 on Sun 28 Feb'

expect_exit 0 "$PROGRAM" budget.txt --svg chart.svg
expect_text chart.svg '>-$0.01 on Sun 28 Feb</text>'

# However the budget is read, and by whichever of its names the chart is saved, it survives.
cp budget.txt original.txt
ln -s budget.txt symlink.txt
ln budget.txt hardlink.txt
for output in budget.txt ./budget.txt symlink.txt hardlink.txt; do
  for run in \
    '"$PROGRAM" budget.txt' \
    '"$PROGRAM" symlink.txt' \
    '"$PROGRAM" hardlink.txt' \
    '< budget.txt "$PROGRAM" -' \
    '< budget.txt "$PROGRAM" /dev/stdin' \
    'cat budget.txt | "$PROGRAM" -' \
    'cat budget.txt | "$PROGRAM" /dev/stdin'
  do
    expect_exit 2 sh -c "$run --svg $output"
    expect_text err 'the chart would overwrite the budget'
    cmp "$output" original.txt
  done
done

# So does another budget, by any of its names.
sed 's/cash 100/cash 200/' budget.txt > other.txt
for output in budget.txt symlink.txt hardlink.txt; do
  expect_exit 2 "$PROGRAM" other.txt --svg $output
  expect_text err 'overwrite'
  cmp "$output" original.txt
done

# Sending the report to a file doesn't make that file's own name a stream.
expect_exit 2 sh -c '"$PROGRAM" other.txt --svg budget.txt >> budget.txt'
cmp budget.txt original.txt

# A chart is replaced, even one of the budget's size.
head -c "$(wc -c < budget.txt)" chart.svg > other.svg
expect_exit 0 "$PROGRAM" - --svg other.svg < budget.txt
cmp other.svg chart.svg

# A device, a pipe or a standard stream is written without being read.
expect_exit 0 "$PROGRAM" budget.txt --svg /dev/null
"$PROGRAM" - --svg /dev/stdout < budget.txt | cat > piped.txt
expect_text piped.txt '</svg>'
mkfifo named_pipe
timeout 20 cat named_pipe > piped.txt &
expect_exit 0 timeout 20 "$PROGRAM" budget.txt --svg named_pipe
wait
cmp piped.txt chart.svg
ln -s /dev/stdout stream
for output in /dev/stdout /dev/stderr /dev/fd/1 stream; do
  echo 'An earlier line' > log.txt
  "$PROGRAM" budget.txt --svg $output >> log.txt 2>&1
  expect_text log.txt 'An earlier line'
  expect_text log.txt '</svg>'
done

# A plan's budget is refused the same names, and any name that leads to the chart's file.
cat > movable.txt <<'END'
start 2027-02-01
cash 0
income Pay: 5, once on 2027-02-10
bill Car: 5, once on 2027-02-08, movable
END
cp movable.txt original.txt
ln -sf movable.txt symlink.txt
ln -f movable.txt hardlink.txt
for output in movable.txt ./movable.txt symlink.txt hardlink.txt original.txt; do
  for input in movable.txt symlink.txt -; do
    expect_exit 2 "$PROGRAM" $input --plan --save $output < movable.txt
    expect_text err 'would overwrite the budget'
    cmp movable.txt original.txt
  done
done

ln -s . here
ln -s new.txt dangling.txt
ln chart.svg linked.svg
for pair in 'new.txt here/new.txt' 'new.txt dangling.txt' 'dangling.txt new.txt' \
  'chart.svg linked.svg' '- /dev/stdout'
do
  expect_exit 2 "$PROGRAM" movable.txt --plan --save "${pair% *}" --svg "${pair#* }"
  expect_text err 'the same place'
  test ! -e new.txt
  test ! -s out
  cmp chart.svg other.svg
done

"$PROGRAM" movable.txt --plan --save dangling.txt --svg /dev/stdout | cat > piped.txt
expect_text piped.txt '</svg>'
expect_text new.txt 'bill Car: 5, once on 2027-02-11'

# The longest chart there can be. Each of its 13,200 months leaves one cent over.
cat > centuries.txt <<'END'
start 1900-01-01
end 2999-12-31
cash 0
income Pay: 1,000.01, monthly on last
bill Rent: 1,000, monthly on 27, movable
END
expect_exit 0 "$PROGRAM" centuries.txt --svg chart.svg
expect_text out 'Move Rent from Sat 27 Jan 1900 to Thu 1 Feb 1900'
grep -q '^Tue 31 Dec 2999  *\$132.00 ' out
expect_text chart.svg '</svg>'

expect_exit 0 "$PROGRAM" centuries.txt --plan --svg chart.svg
expect_text out 'Plan, up to Tue 4 Feb 3000:'
expect_text out 'Move Rent from Sat 27 Jan 1900 to Thu 1 Feb 1900'

# With an until date, the rent can only go as far as keeps that date in 2999.
sed 's/movable$/movable, until 2999-12-31/' centuries.txt > ending.txt
expect_exit 0 "$PROGRAM" ending.txt --plan --svg chart.svg --save new.txt
expect_text new.txt 'bill Rent: 1,000, every month from 1900-01-31, until 2999-12-31'
grep -q '^Tue 31 Dec 2999  *\$132.00 ' out

sed 's/movable$/movable, until 2999-11-27/' centuries.txt > ending.txt
expect_exit 0 "$PROGRAM" ending.txt --plan --save new.txt
expect_text new.txt 'bill Rent: 1,000, every month from 1900-02-01, until 2999-12-01'

# A year's plan takes under ten seconds. These bills are all alike, so every three of them tie, and
# each can take any of its 31 delays.
{
  printf 'start 2027-01-07\nend 2028-01-06\ncash 0\n'
  echo 'income Pay: 2,000, every 32 days from 2027-01-09'
  for bill in $(seq 20); do echo "bill B$bill: 100, every 32 days from 2027-01-08, movable 31 days"; done
} > twenty.txt
expect_exit 0 timeout 10 "$PROGRAM" twenty.txt --plan --svg chart.svg --save new.txt
expect_text out 'Move B3 from Fri 8 Jan 2027 to Sun 10 Jan 2027'
expect_text out 'The lowest point rises from -$2,000.00 to -$1,700.00.'

expect_exit 1 "$PROGRAM" chart.svg
expect_text err 'line 1: expected start'

expect_exit 2 "$PROGRAM" missing
expect_text err 'no such file or folder'

expect_exit 0 "$PROGRAM" --help
expect_text out usage
