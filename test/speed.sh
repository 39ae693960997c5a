#!/bin/sh
# Checks that drawn models take about the time that their arithmetic needs.
export STET_CORES=1
exec programs/run.sh speed
