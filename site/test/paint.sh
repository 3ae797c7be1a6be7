#!/bin/sh
# Runs the tests that read screenshots. A plain `stet test` leaves them out, since it can't start
# the program that decodes the pictures.
cd .. && exec stet test --browser --scripts site/src/paint.tests
