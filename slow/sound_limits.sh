#!/bin/sh
# Checks README.md's tables of split glides, of tones that stop and of echoes. It takes minutes.
set -eu

sh slow/rows.sh 3 split_glides limits
sh slow/rows.sh 6 references limits
sh slow/rows.sh 7 echoes limits
