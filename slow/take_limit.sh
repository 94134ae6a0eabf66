#!/bin/sh
# Checks that the tables of takes in README.md are what the library does today. It takes minutes.
set -eu

sh slow/rows.sh 15 take_limit
