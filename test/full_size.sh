#!/bin/sh
# Checks the answers for some ordinary models at their full size. slow/full_size_times.sh checks
# their times.
exec programs/run.sh full_size
