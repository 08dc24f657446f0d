# The limit on a wait, for the scripts beside this one to include.

# Runs the built program with these options, and writes what it prints to the file `out`. The limit
# is on processor time, so that other work on the machine can't fail a test.
within_two_seconds() { (ulimit -t 2; exec "$PROGRAM" "$@") > out; }
