#!/bin/sh
# A hundred thousand sensors for a day, which is long enough for the tuning to fill the allowances.
set -e
stet build simulation/main.stet -o tmp/simulation
tmp/simulation 100000 20 24 > tmp/simulation.txt
cat tmp/simulation.txt
grep -q 'no rule broken' tmp/simulation.txt
grep -q 'busiest gateway: 35\.' tmp/simulation.txt
