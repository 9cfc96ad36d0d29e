# What the scripts beside this file share. Each script runs in an empty folder, with the built
# program in $PROGRAM, and keeps its latest plan in the file `plan`.

# Prints the top of a job and its stock S. It takes the spoilage allowance, the columns and the
# rows, and then a line for each of the stock's other settings.
open_job() {
  printf 'spoilage = %s\n[stock S]\npaper = p\nfinish = f\nturn = left-right\n' "$1"
  printf 'columns = %s\nrows = %s\n' "$2" "$3"
  shift 3
  printf '%s\n' "$@"
}

# Prints the total cost in the summary of `plan`.
total_cost() { awk '$1 == "Total" { gsub(",", ""); print $6; exit }' plan; }

# Plans the job on standard input, and prints the processor seconds that it took, which a busy
# machine hardly changes. It takes the exit code to expect, and then the program's options.
seconds() (
  expected=$1 code=0
  shift
  "$PROGRAM" "$@" > plan 2> err || code=$?
  expect "$code == $expected" "exited with $code, not $expected: $(cat err)" || exit 1
  times > used
  awk -F '[ms ]+' 'NR == 2 { print 60 * ($1 + $3) + $2 + $4 }' used
)

# Takes a condition on numbers, as awk would write it, and what to say if it's false.
expect() { awk "BEGIN { exit !($1) }" || { echo "$2" >&2; return 1; }; }
