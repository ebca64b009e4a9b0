#!/bin/sh
# It takes a second or two. If a call looked at every sensor's messages, it would take many minutes.
set -e
stet build bench/messages/main.stet -o tmp/messages
timeout 60 tmp/messages > tmp/messages.txt
cat tmp/messages.txt
grep -qx '100000 confirmed, 500000 expired, 100000 unconfirmed, 100000 cancelled' tmp/messages.txt
