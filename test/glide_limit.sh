#!/bin/sh
# Checks that the table of glides in README.md is what the library does today.
set -eu

sh hosts/c/check_table.sh Glide glide_limit
