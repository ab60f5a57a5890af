#!/bin/sh
# Checks that README.md's first example, as a new program that imports the package, can be proved
# and released, and prints what README.md shows. slow/importers.sh has more such programs.
set -e

. test/helpers/importer.sh
release_readme_example
