# Edits houses and reads reports, for the scripts in this folder. Each filters standard input.

# Puts in the quoted copper for each pipe whose name matches the pattern $1, and drops its quote.
renewed() {
  sed -E "/^pipe +($1) /s/ bore=.*( bends=.*) new_(bore=[^ ]*).*/ material=copper\1 \2/"
}

without_quotes() { sed 's/new_bore=.*//'; }

# Drops the quotes for all pipes but those whose names match the pattern $1.
with_quotes_for() { sed -E "/^pipe +($1) /!s/new_bore=.*//"; }

# Adds the settings $1 to the shower's line.
with_shower() { sed "/^shower /s/\$/ $1/"; }

# Prints the parts that a report recommends, as a pattern.
recommended() { sed -n 's/^Within.*, replace \(.*\)\. That.*/\1/p' | sed 's/, /|/g'; }
