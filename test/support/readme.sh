# The importer scripts read this in from the package's folder, before they leave it.

readme=$PWD/README.md

# Prints README.md's first or second example in Stet.
example() {
  awk -v n="$1" '/^```/ { is_wanted = /^```stet/ && ++seen == n; next } is_wanted' "$readme"
}
