#!/bin/sh
# Checks that the tables of takes in README.md are what the library does today. It takes minutes.
set -eu

sh hosts/c/check_table.sh Take take_limit
