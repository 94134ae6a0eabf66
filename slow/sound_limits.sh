#!/bin/sh
# Checks README.md's tables of split glides, of tones that stop and of echoes. It takes minutes.
set -eu

sh hosts/c/check_table.sh Fault split_glides limits
sh hosts/c/check_table.sh 'The other tone' references limits
sh hosts/c/check_table.sh Echo echoes limits
