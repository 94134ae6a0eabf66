#!/bin/sh
# Runs the C tests, the trials of recorders, and the demo.
set -eu

sh hosts/c/run.sh tests
sh hosts/c/run.sh recorders
sh hosts/c/run.sh demo >dist/demo.txt
diff hosts/c/demo.txt dist/demo.txt
