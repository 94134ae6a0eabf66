#!/bin/sh
# Tries notes that are struck over hum, or over a note that's still ringing.
set -eu

sh hosts/c/run.sh hum
