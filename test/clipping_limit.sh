#!/bin/sh
# Checks that the table of clipping in README.md is what the library does today.
set -eu

sh hosts/c/check_table.sh 'Over the cut by' clipping_limit
