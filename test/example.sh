#!/bin/sh
# Runs each command of the built program on the example, and on a forest of 25 hectares.
set -eu
example="$(dirname "$0")/../example"

"$PROGRAM" compare "$example" > comparison
"$PROGRAM" compare "$example" | cmp - comparison
grep -q '^no-action  *Warka (' comparison
sed -n 5p comparison | grep -q '^wide-wall '
sed -n 6p comparison | grep -q '^wall-heirs  *96% '

"$PROGRAM" report "$example" --runs 2 > report.html
test "$(grep -c '<figure>' report.html)" = 22
"$PROGRAM" map "$example" wall --year 50 | grep -q '#.*N.*#'
test "$("$PROGRAM" map "$example" wall --year 99)" != "$("$PROGRAM" map "$example" wall)"

# With gathering ground in place of the pasture to the west, the wide wall is open along that side.
mkdir open
cp "$example/species.csv" "$example/trees.csv" "$example/parish.json" open
awk 'NR >= 10 && NR <= 29 { west = substr($0, 1, 12); gsub(/\./, "G", west); $0 = west substr($0, 13) }
  { print }' "$example/site.txt" > open/site.txt
"$PROGRAM" compare open > open-comparison
test "$(tail -n 1 open-comparison)" = 'wide-wall: 135 m at line 10, column 8'
sed -n 9p open-comparison | grep -q '^wide-wall '  # It's below the four closed walls.

# With no action, Bisana has fewer successors the more that livestock like it.
bisana_successors() {
  mkdir "liked-$1"
  cp "$example/site.txt" "$example/trees.csv" "liked-$1"
  sed "/^Bisana,/s/[0-9]*\$/$1/" "$example/species.csv" > "liked-$1/species.csv"
  echo '{"grazing_percent": 75, "workdays_for": {"wall_metre": 1, "planting": 1, "watering": 1},
    "offers": [], "plans": []}' > "liked-$1/parish.json"
  "$PROGRAM" compare "liked-$1" --runs 100 | awk '$1 == "Bisana" { print $3 }'
}

echo "$(bisana_successors 0) $(bisana_successors 15) $(bisana_successors 66)" |
  awk '{ exit !(NF == 3 && $1 > $2 && $2 > $3) }'

# Output that can't be written exits with 3.
if [ -w /dev/full ]; then
  code=0
  "$PROGRAM" ledger "$example" wall > /dev/full 2> complaint || code=$?
  test "$code" = 3
  grep -q 'the output is incomplete' complaint
fi

# Each row of a ledger adds up, and starts where its species' last row ended.
check_ledger() {
  "$PROGRAM" ledger "$1" "$2" | awk -F, '
    NR == 1 { next }
    $3 + $4 + $5 - $6 - $7 - $8 - $9 - $10 - $11 != $12 { wrong = 1 }
    $1 > 1 && $3 != ended[$2] { wrong = 1 }
    { ended[$2] = $12 }
    END { exit wrong || NR != 801 }'
}

# The workdays are what the jobs cost at the example's rates, and are within the offer.
check_work() {
  "$PROGRAM" work "$1" "$2" | awk -F, '
    NR == 1 { next }
    sprintf("%.2f", $3 * 0.8 + $5 * 0.75 + $6 * 0.2) != $7 || $7 > $8 { wrong = 1 }
    END { exit wrong || NR != 101 }'
}

# A year's sheet has the walling, watering and planting in that year's row of the work diary.
check_sheet() {
  "$PROGRAM" sheet "$1" "$2" --year "$3" > sheet
  listed=$(awk -F, '{ jobs[$1]++ } END { print 5 * jobs["wall"], jobs["water"] + 0, jobs["plant"] + 0 }' sheet)
  test "$listed" = "$("$PROGRAM" work "$1" "$2" | awk -F, -v year="$3" '$1 == year { print $3, $5, $6 }')"
}

for plan in no-action plant wall wall-plant wall-plant-water wall-heirs wide-wall; do
  check_ledger "$example" "$plan"
  check_work "$example" "$plan"
  check_sheet "$example" "$plan" 4
done

# Warka stays short of its target because none is offered.
test "$("$PROGRAM" needs "$example" wall-heirs | grep -c '^[0-9]*,Warka,9,.*,seedlings$')" = 100

# The same seed gives the same results from one version to the next. These are the checksums of each
# plan's books and its last map. Only a change to the model or the example should alter them.
check_checksum() {
  for command in ledger work map; do "$PROGRAM" "$command" "$example" "$1"; done > "printed-$1"
  test "$(cksum < "printed-$1")" = "$2"
}

check_checksum no-action '2467903558 30899'
check_checksum plant '702136880 31603'
check_checksum wall '1007572951 32581'
check_checksum wall-plant '313849275 33048'
check_checksum wall-plant-water '2877443012 33185'
check_checksum wide-wall '447462755 33525'
check_checksum wall-heirs '1203985344 32994'
test "$("$PROGRAM" needs "$example" wall-heirs | cksum)" = '3410313528 20647'

mkdir large
cp "$example/species.csv" "$example/parish.json" large
awk 'BEGIN {
  for (row = 0; row < 110; row++) {
    for (column = 0; column < 110; column++) {
      printf "%s", (row < 5 || row >= 105 || column < 5 || column >= 105) ? "." : "f"
    }
    print ""
  }
}' > large/site.txt
awk 'BEGIN {
  split("Weira,Tid,Zigba,Birbira,Bisana", names, ",")
  print "species,east_m,south_m,height_m"
  for (n = 0; n < 3969; n++) print names[n % 5 + 1] "," 26 + n % 63 * 8 "," 26 + int(n / 63) * 8 ",15"
}' > large/trees.csv

"$PROGRAM" compare large --runs 2 | grep -q '^The survey has 3,969 old trees'
check_ledger large wide-wall
check_work large wide-wall
check_sheet large wide-wall 60
test "$("$PROGRAM" needs large wall-heirs | wc -l)" -eq 501

# With replanting, the large forest's books still add up, and planting goes on after its last year.
sed 's/"heirs_per_old_tree": 3/&, "to_year": 5, "replant": true/' "$example/parish.json" |
  sed 's/"wall-heirs", "wall": {},/"tend",/' > large/parish.json
check_ledger large tend
check_work large tend
check_sheet large tend 6
grep -q '^plant,' sheet
test "$("$PROGRAM" needs large tend | wc -l)" -eq 26
