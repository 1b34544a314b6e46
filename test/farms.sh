# Helpers that the scripts here share. With no #! line, this isn't run as a test.

# Prints a farm with this many families, this many crops in each, this wait and, if a fourth number
# is given, that many fields. Anything may follow anything.
make_farm() {
  families=$(seq -s ', ' -f 'F%g' "$1")
  echo "after $families: $families"
  for family in $(seq "$1"); do
    echo "family F$family: wait $3"
    for crop in $(seq "$2"); do echo "crop C$family.$crop: F$family, May-Sep"; done
  done
  for field in $(seq "${4:-0}"); do echo "field $field: C$((field % $1 + 1)).1"; done
}
